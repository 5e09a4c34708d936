.entry { display: flex; flex-wrap: wrap; align-items: baseline; gap: 0 0.6rem }
.entry strong { color: var(--tone, var(--faint)); white-space: nowrap }
.entry small { color: var(--faint); font-size: 0.8rem }
.entry button { min-height: 2rem; margin-left: auto; font-size: 0.75rem }

.outcome { display: flex; flex-wrap: wrap; align-items: center; gap: 1rem 1.75rem; padding: 0.5rem 0.25rem 0 }
.reason { flex: 1 1 15rem; overflow-wrap: anywhere }

.stamp {
  padding: 0.35rem 1rem 0.25rem;
  border: 6px double var(--tone);
  border-radius: 8px;
  color: var(--tone);
  font: 700 2.1rem/1.1 var(--font-heading);
  letter-spacing: 0.12em;
  text-transform: uppercase;
  rotate: -4deg;
  opacity: 0.92;
}

@media screen and (prefers-reduced-motion: no-preference) {
  .stamp { animation: stamped 0.25s ease-in }
}

@keyframes stamped { from { scale: 1.3; opacity: 0 } }

@media screen and (max-width: 600px) {
  .entry { flex-direction: column; align-items: start }
  .entry button { margin: 0.25rem 0 0 }
}
