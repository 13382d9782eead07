.alert { margin-top: 1rem }

ul, ol { margin: 0; padding: 0; list-style: none }
li { display: flex; align-items: center; gap: 0.7rem; margin: 0; padding: 0.4rem 0.6rem; line-height: 1.3 }
button { text-align: left; white-space: normal }
small { display: block }
.figure { flex: none; margin-left: auto; font-variant-numeric: tabular-nums; text-align: right }

.sent { border-radius: 0.6rem; background: color-mix(in srgb, var(--primary) 11%, var(--card)) }
.sent .figure, .sent .figure small { color: var(--primary-text); font-weight: 700 }
.barred :global(svg) { filter: grayscale(1); opacity: 0.4 }

.route li, .share { margin: 0 0 3px 0.6rem; padding-block: 0.15rem; border-left: 4px solid light-dark(#8dbcf7, #2f62a3) }
.share { border-color: var(--proposal) }
