.finding { color: var(--tone) }
