.results { margin-inline: -0.5rem; padding-inline: 0; max-height: calc(100dvh - 10.5rem) }
.results :global(td) { padding: 0.3rem 0.5rem; line-height: 1.3 }
.results :global(th) { padding-inline: 0.5rem }
button, .name { text-align: left; white-space: normal }
small { display: block; color: var(--muted-foreground) }

.rate { margin-bottom: 0.7rem }
.rate p { margin: 0; color: var(--muted-foreground); font-size: 0.8rem; text-align: right }
.rate b { display: block; color: var(--foreground); font-size: 1.1rem }

.results.years { max-height: calc(100dvh - 16rem) }
.years :global(:is(th, td):not(:last-child)) { text-align: left }
.years :global(td) { white-space: normal }
.payment { display: flex; flex-wrap: wrap; column-gap: 0.3rem }
.payment span { margin-left: auto }
.paid { color: inherit }
