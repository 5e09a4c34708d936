button { display: flex; align-items: center; gap: 0.4rem; width: auto; min-height: 2.4rem; padding: 0 0.4rem; color: var(--white-copy); font-size: 0.85rem; white-space: nowrap; outline-color: currentColor }
