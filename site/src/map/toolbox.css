p { flex-basis: 100%; margin: -0.1rem 0.25rem 0; color: var(--faint-ink); font-size: 0.8rem; text-shadow: 0 0 3px var(--land), 0 0 3px var(--land), 0 0 6px var(--land) }

@container (width < 700px) {
  button:not([aria-pressed="true"]) span { display: none }
}
@container (width < 460px) {
  button span { display: none }
}

/* The year picker has wrapped by now, and shares this line. */
@container (width < 600px) {
  p { flex: 1 1 12rem }
}
