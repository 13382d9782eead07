@import "stet/look";

@palette { color: #2c6b49; gray: warm }

:root {
  --font-heading: "Iowan Old Style", "Palatino Linotype", Charter, Georgia, serif;

  /* The map's colors, which the panels borrow so that a thing looks the same in both. */
  --land: light-dark(#f1efdf, #1b231e);
  --contour: light-dark(#e2ddc3, #252f28);
  --ink: light-dark(#26302a, #e9ede4);
  --faint-ink: light-dark(#5f6657, #a7b0a2);
  --paper: light-dark(#fffef8, #111713);
  --water: light-dark(#9ccbdc, #2f5f75);
  --dirt: light-dark(#96582a, #c98b58);
  --gravel: light-dark(#84806f, #9c9a8c);
  --sealed: light-dark(#34393d, #d3d8dc);
  --traffic: light-dark(#f6b445, #75531a);
  --proposal: light-dark(#7442b8, #bd9af2);
  --dry: light-dark(#687f2a, #a9bf5c);
  --rains: light-dark(#1d7270, #58bdb6);
  --stop: light-dark(#bd3226, #ff8a7c);
  --chosen: light-dark(#1668d1, #74b2ff);
}

.footnote { margin: 0.75rem 0 0; color: var(--muted-foreground); font-size: 0.78rem; line-height: 1.4 }
.fields { display: grid; grid-template-columns: 1fr 1fr; gap: 0.6rem 0.75rem; align-items: end }
.fields > .whole { grid-column: 1 / -1 }
.fields select { width: 100%; min-width: 0 }

/* Chromium's own list takes the option that the arrow keys have reached, even at Escape. */
@media not (pointer: coarse) {
  .fields select, .fields ::picker(select) { appearance: base-select }
  .fields select { align-items: center; height: auto; min-height: 2rem }
  .fields ::picker-icon { display: none }
  .fields ::picker(select) { width: anchor-size(width); border: 1px solid var(--muted-foreground); border-radius: var(--radius); background: var(--card) }
  .fields option { outline-offset: -2px; white-space: normal }
}

h2, h3 { font-family: var(--font-heading); letter-spacing: 0 }
h3 { margin: 1.25rem 0 0.4rem; font-size: 1.1rem }

/* A name may be long and have no spaces. Tips and toasts are popovers. */
aside, [popover] { overflow-wrap: anywhere }
