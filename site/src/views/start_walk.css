/* It has a row of the result bar to itself. */
.start-walk { grid-column: 1 / -1; margin-bottom: 0.5rem }
