.results { margin-inline: -0.5rem; padding-inline: 0; max-height: calc(100dvh - 10.5rem) }
.results :global(td) { padding: 0.3rem 0.5rem; line-height: 1.3 }
.results :global(th) { padding-inline: 0.5rem }
button, .name { text-align: left; white-space: normal }
small { display: block; color: var(--muted-foreground) }
