.stages { display: flex; margin: 0; padding: 0; border: 1px solid var(--print); list-style: none; counter-reset: stage }
.stages li { flex: 1; margin: 0; padding: 0.3rem 0; text-align: center; white-space: nowrap; counter-increment: stage }
.stages li + li { border-left: 1px solid var(--print) }
.stages li::before { content: counter(stage) ". " }
.stages .done { color: var(--carbon) }
.stages .done::before { content: "✓ " }
.stages [aria-current] { background: var(--highlighter); color: var(--print) }

@media (max-width: 600px) {
  .stages li { font-size: 0.7rem; letter-spacing: 0 }
}
