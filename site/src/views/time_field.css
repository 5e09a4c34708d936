.stepper { display: grid; grid-template-columns: auto 1fr auto; align-items: center; gap: 0.5rem }
.stepper button { width: 2.75rem }
.stepper input[aria-label] { font-size: 1.5rem; text-align: center }
.refusal { padding-top: 0.3rem; color: var(--red); font-size: 0.85rem }
.whole-row { grid-column: 1 / -1 }

/* This comes below its button, so that it doesn't move that during a press. It stays clear of the
   result bar, which would otherwise hide it. */
.refused-time { position: sticky; bottom: 5rem; background: color-mix(in srgb, var(--tone) 9%, var(--paper)); pointer-events: none }
