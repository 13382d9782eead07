header { display: flex; align-items: center; gap: 0.25rem; min-height: 3rem; padding: 0 0.75rem 0 1.1rem; background: #1f3d2e }
h1 { display: flex; flex: 1; align-items: center; gap: 0.5rem; margin: 0; font-size: 1.15rem }
h1 :global(svg) { flex: none; color: #f2b24c }
