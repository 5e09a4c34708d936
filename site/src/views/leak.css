/* With a new place's fields, the dialog is taller than a small phone. */
footer { position: sticky; bottom: 0; background: white; box-shadow: 0 1rem 0 1.5rem white }

/* Enter may bring him here, and a select has no caret to show it. */
#leak-floor:focus { outline: 2px solid var(--carbon) }
