.way { font-size: 1rem }
.called { font-size: clamp(1.9rem, 5vw, 2.75rem); line-height: 1.1; letter-spacing: -0.03em; animation: called 0.9s }
.called.long { font-size: clamp(1.3rem, 4vw, 2rem) }
@keyframes called { from { background: var(--highlighter) } }

.findings { display: grid; grid-template-columns: repeat(3, 1fr); gap: 0.75rem; transition: opacity 0.15s }
.resting { opacity: 0.35 }

.findings button {
  display: grid;
  place-content: center;
  justify-items: center;
  gap: 0.4rem;
  min-height: 9.5rem;
  border: 3px solid var(--tone);
  background: color-mix(in srgb, var(--tone) 7%, transparent);
  color: var(--tone);
  font-size: 1.5rem;
  touch-action: manipulation;
}

.findings button:active { background: var(--tone); color: white }
.findings :global(svg) { width: 2em; height: 2em }

@media (max-width: 600px) {
  .findings { grid-template-columns: 1fr 1fr; gap: 0.6rem }
  .findings button { min-height: 5.5rem; font-size: 1.15rem }
  .findings .clear { grid-column: 1 / -1; min-height: 6rem; font-size: 1.35rem }
  .next { flex-basis: 100% }
  .row button { flex: 1; font-size: 0.9rem }
}
