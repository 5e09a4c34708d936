footer {
  position: sticky;
  bottom: 0;
  z-index: 5;
  display: grid;
  grid-template-columns: auto 1fr auto;
  align-items: center;
  gap: 0 1rem;
  margin: 0.5rem calc(var(--margin) * -1) calc(var(--margin) * -1);
  padding: 0.6rem var(--margin);
  border-top: 2px solid var(--print);
  background: var(--paper);
}

.verdict { color: var(--tone); font: 700 1.4rem/1.1 var(--font-heading); letter-spacing: 0.1em; text-transform: uppercase }
mark { padding: 0 0.25rem; background: var(--highlighter); color: inherit; white-space: nowrap }
.note-leak { border: 2px solid var(--red); background: none; color: var(--red) }

@media (max-width: 600px) {
  footer { grid-template-columns: 1fr auto; grid-auto-flow: dense; column-gap: 0.25rem }
  .verdict { font-size: 1.15rem }
  .tally { grid-column: 1; font-size: 0.75rem }
  .note-leak { grid-area: span 2 / 2; font-size: 0.9rem }
}
