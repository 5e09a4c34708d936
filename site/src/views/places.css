.places { gap: 0 }
.places :global(li) { padding: 0; border: 0; background: var(--paper); box-shadow: none }

.place { display: grid; flex: 1; grid-template-columns: minmax(0, 1fr) 10.5rem auto; align-items: center; gap: 0.6rem; max-width: none }

@media (max-width: 600px) {
  .place { grid-template-columns: minmax(0, 1fr) 6.6rem auto; gap: 0.3rem }
  .place select[aria-label] { padding-inline-end: 1.4rem; font: 700 0.9rem var(--font-heading) }
  .new { grid-template-columns: 1fr auto }
  .new input { grid-column: 1 / -1 }
}
