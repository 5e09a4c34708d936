/* The shadows are the other two plies, showing from underneath. */
.paper {
  --under: var(--yellow-copy);
  --bottom: var(--pink-copy);
  --peek: 6px;
  --margin: 2rem;
  display: grid;
  grid-template-columns: minmax(0, 1fr);
  gap: 1rem;
  padding: 0 var(--margin) var(--margin);
  background: var(--paper);
  color: var(--print);
  box-shadow:
    1px 1px 2px #0005,
    var(--peek) var(--peek) 0 var(--under),
    calc(var(--peek) + 1px) calc(var(--peek) + 1px) 2px #0005,
    calc(var(--peek) * 2) calc(var(--peek) * 2) 0 var(--bottom),
    1rem 1.5rem 2rem #0008;
}

.ply-customer { --paper: var(--yellow-copy); --under: var(--pink-copy); --bottom: var(--white-copy) }
.ply-file { --paper: var(--pink-copy); --under: var(--white-copy); --bottom: var(--yellow-copy) }

/* This is the perforation. */
.paper::before { content: ""; height: 0.9rem; margin: 0 calc(var(--margin) * -1) -0.3rem; border-bottom: 2px dotted var(--rule) }

header { display: flex; justify-content: space-between; align-items: end; gap: 0.75rem; padding-bottom: 0.5rem; border-bottom: 4px double var(--print) }
h1 { margin: 0; font-size: 2rem; line-height: 1.1 }
.corner { text-align: right; white-space: nowrap }
.serial { color: var(--red); font: 700 1.5rem/1.2 var(--font-typed) }

.part { display: grid; grid-template-columns: minmax(0, 1fr); align-content: start; gap: 0.75rem }
h2 { border-bottom: 2px solid var(--print); font-size: 0.95rem; line-height: 1; break-after: avoid }
h2 span { display: inline-block; padding: 0.35rem 0.7rem 0.25rem; background: var(--print); color: var(--paper); print-color-adjust: exact }

@media screen and (max-width: 600px) {
  .paper { --margin: 0.8rem; --peek: 3px; gap: 0.7rem }
  h1 { font-size: 1.15rem; letter-spacing: 0.02em }
  .serial { font-size: 1rem }
  header .caption { display: none }

  /* While a timer runs, the boxes need the room more than the title does. */
  .paper:has(:global([role="timer"])) header { display: none }
}

@media print {
  .paper { --paper: white; display: block; padding: 0; box-shadow: none }
  .paper::before { display: none }
  header { margin-bottom: 1rem }
}
