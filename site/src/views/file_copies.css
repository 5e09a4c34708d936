.finding { color: var(--tone) }

/* On a phone each row is a card, whose lines should sit close together. */
@media (max-width: 600px) {
  .ruled :global(tbody td) { padding-block: 0 }
}
