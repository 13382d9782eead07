.has-bridge { min-height: 2.25rem; align-items: center }
.quotes { margin: 0; padding: 0; list-style: none }
.quote { display: flex; grid-column: 1 / -1; align-items: end; gap: 0.6rem; margin: 0.2rem 0 0.2rem 2.5rem }
.quote > :global(label) { flex: 1 }
.offers { display: flex; flex-wrap: wrap; gap: 0.4rem; margin-top: 0.6rem }
.offers button { color: var(--proposal) }
