ul { margin: -0.5rem 0 0; padding: 0; list-style: none; outline: 0 }
li { display: grid; grid-template-columns: minmax(0, 1fr) auto 6.6rem; align-items: center; gap: 0.75rem; margin: 0; padding-left: 0.25rem; border-bottom: 1px solid var(--rule) }
li.in-place { background: color-mix(in srgb, var(--highlighter) 45%, transparent) }
.choices { grid-column: 1 / -1; margin: -1rem 0 0.6rem }
li button { justify-self: end }
label { display: flex; align-items: center; gap: 0.4rem; min-height: 3.25rem; opacity: 1; cursor: pointer }

input[type="checkbox"] { appearance: none; display: grid; place-content: center; width: 1.9rem; height: 1.9rem; margin: 0; border: 2px solid var(--print); border-radius: 0; background: none; opacity: 1 }
input[type="checkbox"]::before { content: none }
input:checked::after { content: ""; width: 0.7rem; height: 1.7rem; border: solid var(--carbon); border-width: 0 4px 4px 0; transform: translate(3px, -5px) rotate(40deg) }

form { display: grid; grid-template-columns: 1fr auto; align-items: center; gap: 0.6rem; max-width: none }
