main { max-width: 72rem; margin: 0 auto; padding: 0.6rem 1.75rem 3rem; background: none }
main :global([role="tabpanel"]) { margin: 0; padding: 0 }

/* Each tab is the edge of its own ply. */
.toolbar { display: flex; justify-content: space-between; align-items: end }
.toolbar :global([role="tablist"]) { gap: 3px; margin: 0; padding: 0; border: 0; box-shadow: none; overflow: hidden }
.toolbar :global([role="tab"]) { margin: 0; padding: 0 1.1rem; border: 0; border-radius: 6px 6px 0 0; background: var(--white-copy); box-shadow: none; color: var(--print); outline-offset: -4px }
.toolbar :global([role="tab"]:nth-child(2)) { background: var(--yellow-copy) }
.toolbar :global([role="tab"]:nth-child(3)) { background: var(--pink-copy) }
.toolbar :global([aria-selected="false"]) { translate: 0 5px; filter: brightness(0.82) }

@media (max-width: 600px) {
  main { padding: 0.25rem 0.6rem 1.5rem 0.25rem }
  .toolbar :global([role="tab"]) { min-height: 2.4rem; padding: 0 0.7rem; font-size: 0.85rem }
}

@media print {
  main { max-width: none; padding: 0 }
}
