.timer { display: grid; grid-template-columns: auto 1fr; align-items: end; gap: 1rem }
.digits { font-size: clamp(3rem, 9vw, 4.5rem); line-height: 0.9; letter-spacing: -0.05em }
.short .digits { color: var(--red) }

.gauge { position: relative; height: 1.9rem; margin-bottom: 0.5rem; border: 2px solid var(--print) }
.left { height: 100%; background: repeating-linear-gradient(-55deg, var(--carbon) 0 2px, transparent 2px 5px); transition: width 0.25s linear }
.needed { position: absolute; bottom: calc(100% + 5px); left: 0; height: 0.45rem; border: solid; border-width: 2px 2px 0 }
.needed::after { content: "NEEDED"; position: absolute; bottom: 0.45rem; font: 700 0.7rem var(--font-heading); letter-spacing: 0.05em; white-space: nowrap }
.short .needed { color: var(--red) }

/* It's two lines either way, so that the boxes below don't move under a thumb. */
.outlook { min-height: 4rem; font-size: min(1rem, 3.5vw); line-height: 1.4rem }
.outlook strong { display: block; font-size: 1rem }
.outlook.short { border-color: var(--red); background: var(--red); color: white }
