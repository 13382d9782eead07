.results { margin-inline: -0.5rem; padding-inline: 0; max-height: calc(100dvh - 10.5rem) }
.results :global(td) { padding: 0.3rem 0.5rem; line-height: 1.3 }
.results :global(th) { padding-inline: 0.5rem }
button, .name { text-align: left; white-space: normal }
small { display: block; color: var(--muted-foreground) }

/* Five columns have to fit a phone, so they sit closer, and wrap rather than cut anything short. */
.results.stands :global(table) { min-width: 22.75rem !important }
.results.stands :global(:is(th, td)) { padding-inline: 0.2rem; font-size: 0.8125rem; white-space: normal }
.results.stands :global(th :is(button, span)) { line-height: 1.1; text-align: inherit; white-space: normal }
.results.stands :global(:is(th, td):first-child) { padding-left: 0.5rem }
.results.stands :global(:is(th, td):last-child) { padding-right: 0.5rem }

.rate { margin-bottom: 0.7rem }
.rate p { margin: 0; color: var(--muted-foreground); font-size: 0.8rem; text-align: right }
.rate b { display: block; color: var(--foreground); font-size: 1.1rem }

.results.years { max-height: calc(100dvh - 16rem) }
.years :global(:is(th, td):not(:last-child)) { text-align: left }
.years :global(td) { white-space: normal }
.payment { display: flex; flex-wrap: wrap; column-gap: 0.3rem }
.payment span { margin-left: auto }
.paid { color: inherit }
