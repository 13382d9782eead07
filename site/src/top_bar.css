header { display: flex; align-items: center; gap: 0.25rem; min-height: 3rem; padding: 0 0.75rem 0 1.1rem; background: #1f3d2e }
h1 { display: flex; flex: 1; align-items: center; gap: 0.5rem; margin: 0; font-size: 1.15rem }
h1 :global(svg) { flex: none; color: #f2b24c }
header > :global(button) { color: #e9f0e6 }

@media (width <= 640px) {
  header { gap: 0; padding: 0 0.25rem 0 0.75rem }
  h1 { font-size: 0.9rem; line-height: 1.1 }
  header > :global(button) { width: 2.25rem; min-width: 0; padding-inline: 0 }
}
