main { max-width: 72rem; margin: 0 auto; padding: 1rem 1.75rem 3rem; background: none }

@media (max-width: 600px) {
  main { padding: 0.4rem 0.6rem 1.5rem 0.25rem }
}

@media print {
  main { max-width: none; padding: 0 }
}
