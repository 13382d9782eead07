.tray {
  display: flex;
  gap: 2px;
  padding: 3px;
  border: 1px solid var(--border);
  border-radius: 0.6rem;
  background: var(--card);
  box-shadow: 0 2px 8px #0002;
  pointer-events: auto;
}
.tray :global([aria-pressed="true"]) { background: var(--primary); color: var(--primary-foreground) }

.years { width: auto; min-height: 0; height: 2.125rem; padding-block: 0; border-radius: 0.6rem; background-color: var(--card); box-shadow: 0 2px 8px #0002; font-size: 0.85rem; pointer-events: auto }

.legend {
  position: absolute;
  inset: auto 7.5rem 0.6rem 0.75rem;
  display: flex;
  flex-wrap: wrap;
  gap: 0 0.8rem;
  width: fit-content;
  margin: 0;
  padding: 0.25rem 0.6rem;
  border-radius: 0.5rem;
  background: color-mix(in srgb, var(--land) 88%, transparent);
  color: var(--faint-ink);
  font-size: 0.75rem;
  pointer-events: none;
}
.legend li { display: flex; align-items: center; gap: 0.3rem; margin: 0 }
.loads { fill: #ffd27d; stroke: #8a5a0c }
.limit { fill: white; stroke: #cc3327; stroke-width: 2.5 }

/* Here the year picker goes beside the hint. Any narrower, and it wraps with the seasons. */
@container (340px <= width < 600px) {
  .years { order: 1 }
}

@container (width < 460px) {
  .tray :global(button) { padding-inline: 0.45rem }
  .seasons :global(svg) { display: none }
  .legend { inset-inline-start: 0.25rem; column-gap: 0.3rem; padding-inline: 0.25rem; font-size: 0.68rem }
}
