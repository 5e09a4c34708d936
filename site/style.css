@import "stet/look";

@palette { color: #27348b; gray: warm; buttons: ink }

/* What the printer printed is in `--print`, and what the sweep wrote is in `--carbon`. */
:root {
  --desk: #24211f;
  --white-copy: #fcfaf3;
  --yellow-copy: #fbf0b4;
  --pink-copy: #f9dcdc;
  --paper: var(--white-copy);
  --print: #26221f;
  --faint: #635b53;
  --rule: #26221f40;
  --carbon: #27348b;
  --red: #b3261e;
  --green: #1b6638;
  --amber: #854d00;
  --highlighter: #ffe97a;
  --radius: 2px;
  --font-sans: "Helvetica Neue", Helvetica, Arial, sans-serif;
  --font-heading: "Arial Narrow", "Liberation Sans Narrow", "Avenir Next Condensed", sans-serif-condensed, sans-serif;
  --font-typed: "Courier New", "Liberation Mono", Courier, monospace;
  --font-size: 16px;
  --toasts-inset: auto 1rem 5.5rem auto;
  scroll-padding-block: 1rem 6rem;
}

/* The foot of the sheet is taller while it has Start the walk. */
:root:has(.start-walk) { --toasts-inset: auto 1rem 9.75rem auto; scroll-padding-bottom: 10.25rem }

body { background: radial-gradient(ellipse at top, #3d3733, var(--desk) 70%) var(--desk); min-height: 100dvh }

h1, h2, h3, .caption, button {
  font-family: var(--font-heading);
  font-weight: 700;
  letter-spacing: 0.05em;
  text-transform: uppercase;
}

p { margin: 0 }

button { min-height: 2.75rem; font-size: 1rem }

/* An ordinary button is a ruled box, like the rest of the form. */
:where(.paper, dialog) button:where(:not([class]), .small, .large, .end):where(:not(.primary)) {
  border: 1.5px solid;
  background: none;

  &:enabled:hover { background: #0000000f }
}

.stack > button { align-self: stretch; width: 100% }
button.large { min-height: 3.75rem; padding-inline: 1.5rem; font-size: 1.25rem; white-space: normal }
dialog button.large { padding-inline: 0.9rem; font-size: 1.1rem }

/* A row of large buttons under a caption, of which the chosen one is inked in. */
.choices { display: flex; flex-wrap: wrap; gap: 0.25rem 0.5rem }
.choices > .caption { flex-basis: 100% }
.choices > button { flex: 1; min-width: 0; min-height: 3.5rem; padding-inline: 0.4rem; line-height: 1.1; white-space: normal }
.choices > button[aria-pressed="true"]:enabled { border-color: var(--carbon); background: var(--carbon); color: white }

.caption { color: var(--faint); font-size: 0.8rem }
.lead { font-size: 1.15rem }
.hint { color: var(--faint); font-size: 0.9rem }
.typed { color: var(--carbon); font-family: var(--font-typed); font-weight: 700; overflow-wrap: anywhere }

.clear, .passed { --tone: var(--green) }
.smoke, .failed { --tone: var(--red) }
.no_access, .incomplete { --tone: var(--amber) }

/* Fields are lines to write on. */
:is(.paper, dialog) :is(input:not([type="checkbox"], [type="radio"]), select, textarea) {
  width: 100%;
  min-width: 0;
  min-height: 2.5rem;
  padding-inline-start: 0.25rem;
  border: 0;
  border-bottom: 1px dotted var(--print);
  border-radius: 0;
  background-color: transparent;
  box-shadow: none;
  color: var(--carbon);
  font: 700 1rem var(--font-typed);
  text-overflow: ellipsis;
}

.paper input[type="search"]:enabled { padding-inline-start: 2rem }
::placeholder { font-weight: 400 }

/* A grid of ruled boxes, each with a caption in its corner. */
.boxes { display: grid; grid-template-columns: 1fr 1fr; border: solid var(--print); border-width: 1px 0 0 1px }
.boxes > * { display: grid; align-content: start; gap: 0; min-width: 0; margin: 0; padding: 0.4rem 0.6rem 0.6rem; border: solid var(--print); border-width: 0 1px 1px 0 }

.ruled { --row-background: transparent; border: 0; border-radius: 0; background: none }
.ruled :is(th, td) { padding: 0.4rem 0.75rem 0.4rem 0.25rem; border-color: var(--rule); background: none; font-size: 1rem }
.ruled th, .ruled th button { min-height: 0; color: var(--faint); font: 700 0.8rem var(--font-heading); letter-spacing: 0.05em; text-transform: uppercase }

.notice { padding: 0.6rem 0.8rem; border-left: 4px solid var(--tone, var(--carbon)); background: color-mix(in srgb, var(--tone, var(--carbon)) 9%, transparent); overflow-wrap: anywhere }

/* The form's parts run down one column, with the drawing beside them where there's room. */
.spread { display: grid; grid-template-columns: minmax(0, 1fr) 21rem; align-items: start; gap: 1.5rem 2rem }
.parts { display: grid; grid-template-columns: minmax(0, 1fr); gap: 1.5rem; outline: 0 }

@media screen and (max-width: 960px) {
  .spread { grid-template-columns: minmax(0, 1fr) }
}

@media screen and (max-width: 600px) {
  .boxes { grid-template-columns: 1fr }
}

@page { margin: 14mm }

@media print {
  :root { --font-size: 12px; font-size: 12px }
  .screen-only { display: none !important }
  html, body { min-height: 0; background: none }
}
