figure { position: sticky; top: 1rem; width: 100%; max-width: 24rem; margin: 0 auto; break-inside: avoid }
svg { display: block; width: 100% }
figcaption { text-align: center }
path { fill: none; stroke-linejoin: round }

.wall { fill: none; stroke: var(--print); stroke-width: 2 }
.roof { fill: #26221f10 }
.solid { fill: var(--paper); stroke: var(--print); stroke-width: 1.5 }
.fine { stroke: var(--faint); stroke-width: 0.6 }
.stair { stroke: var(--faint) }
text.caption { fill: var(--faint); font-size: 11px }
text.typed { fill: var(--carbon); font-size: 14px }

.highlight { fill: var(--highlighter) }
.box { fill: none; stroke: var(--print); stroke-width: 1.3 }
.late .box { stroke: var(--red); stroke-width: 2; stroke-dasharray: 4 2.4 }
.smoke text.typed { fill: var(--red) }
.pen, .wisp { stroke: var(--tone); stroke-width: 3; stroke-linecap: round }
.seal { fill: var(--highlighter); fill-opacity: 0.9; stroke: var(--carbon); stroke-width: 2 }

.column { stroke: #9aa1b8; stroke-width: 14 }
.puffs { stroke: #535c80; stroke-width: 10; stroke-linecap: round; stroke-dasharray: 2 16 7 23; filter: blur(1.5px) }
.heat { stroke: #d9641e; stroke-width: 2; stroke-linecap: round; stroke-dasharray: 8 16 }
.flame { fill: #e8791f }

@media (prefers-reduced-motion: no-preference) {
  .puffs, .heat { animation: rise 2s linear infinite }
}

@keyframes rise { to { stroke-dashoffset: -48 } }

@media print {
  figure { position: static }
}
