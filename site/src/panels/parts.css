header { display: flex; align-items: center; gap: 0.4rem; margin: 0.25rem -0.4rem 0.75rem }
hgroup { display: block; flex: 1; min-width: 0 }
hgroup p { margin: 0; font-size: 0.7rem; letter-spacing: 0.08em; text-transform: uppercase }
h2 { margin: 0; font-size: 1.35rem; line-height: 1.15 }

.truck { flex: none; width: 5.25rem; fill: var(--ink) }
.cab { fill: light-dark(#2c6b49, #5fb585) }
.glass { fill: #dff0f5 }
.log { fill: #b5773f }

.basis { margin: 0 0 0.5rem; color: var(--muted-foreground); font-size: 0.78rem }
