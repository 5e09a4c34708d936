/* This comes below its button, so that it doesn't move that during a press. It stays clear of the
   result bar, which would otherwise hide it. */
.refused-time { position: sticky; bottom: 5rem; background: color-mix(in srgb, var(--tone) 9%, var(--paper)); pointer-events: none }
