.has-bridge { min-height: 2.25rem; align-items: center }
.quotes { margin: 0; padding: 0; list-style: none }
.quote { display: grid; grid-template-columns: 1fr 1fr; grid-column: 1 / -1; align-items: end; gap: 0.6rem; margin: 0.2rem 0 0.2rem 2.5rem }
.quote > :global(button) { grid-column: 2; justify-self: end }
.offers { display: flex; flex-wrap: wrap; gap: 0.4rem; margin-top: 0.6rem }
.offers button { color: var(--proposal) }
