.record { display: grid; grid-template-columns: minmax(0, 1fr); gap: 1.4rem }
dl { margin: 0 }
dd { min-height: 1.5rem; margin: 0 }
.signatures dd { min-height: 2.25rem }
.remarks { white-space: pre-wrap }

/* Carbon paper spreads the writing a little. */
@media screen {
  .record :global(.typed) { text-shadow: 0 0 1px color-mix(in srgb, currentColor 55%, transparent) }
}

.pair { display: grid; grid-template-columns: repeat(auto-fit, minmax(16rem, 1fr)); gap: 1.25rem 2rem }
.pair p { font-size: 0.9rem }
.pair .walked { margin-top: -0.6rem; overflow-wrap: anywhere }
.pair .typed { display: block; font-size: 1rem }
.pair strong { color: var(--red) }
.pair, .signatures { break-inside: avoid }
