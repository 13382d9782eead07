aside { height: 100%; padding: 0.5rem 1rem 1rem; overflow-y: auto; background: var(--card) }
.panel { margin: 0; padding-top: 0.7rem }

@media (width < 360px) {
  aside :global([role="tablist"]) { gap: 0.75rem }
}
