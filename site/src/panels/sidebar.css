aside { height: 100%; padding: 0.5rem 1rem 1rem; overflow-y: auto; background: var(--card) }
