.best {
  display: grid;
  grid-template: auto 1fr / 1fr auto;
  gap: 0.2rem 0.75rem;
  align-items: center;
  /* The card keeps its height as its words change, so the switches below stay under the pointer. */
  height: 8.2rem;
  padding: 0.7rem 0.9rem;
  border-radius: 0.7rem;
  background: color-mix(in srgb, var(--primary) 11%, var(--card));
}
.best h2 { display: flex; grid-column: 1 / -1; align-items: center; gap: 0.4rem; margin: 0; color: var(--primary-text); font: 600 0.78rem var(--font-sans); letter-spacing: 0 }
.best p { max-height: 100%; margin: 0; overflow-y: auto; font-size: 0.8rem; line-height: 1.35 }
.mix { display: block }
/* If even the count is too long, the card gives way. */
.best:has(.counted) { height: auto; min-height: 8.2rem }
.stranded { grid-column: 1 / -1; font-size: 0.8rem; line-height: 1.35 }
.best strong { display: block; font: 700 1.2rem/1.4 var(--font-heading) }

.upgrades { margin: 0; padding: 0; list-style: none }
li { position: relative; display: grid; grid-template-columns: 1fr auto; gap: 0.15rem 0.5rem; align-items: center; margin: 0; padding: 0.5rem 0; border-bottom: 1px solid var(--border) }
label { --primary: var(--proposal); font-weight: 600 }

/* It hangs under the switch, so that no row moves when the search ends. */
.in-mix { position: absolute; inset: auto auto 0.5rem 0; display: grid; justify-items: center; color: var(--primary-text); font-size: 0.7rem; font-weight: 600; line-height: 1.4 }

.verdict { color: var(--muted-foreground); font-size: 0.8rem; font-weight: 600; white-space: nowrap }
.pays .verdict { padding: 0.05rem 0.5rem; border-radius: 1rem; background: var(--primary); color: var(--primary-foreground) }

.bars, small { grid-column: 1 / -1; margin-left: 2.5rem; color: var(--muted-foreground); font-size: 0.76rem; line-height: 1.3 }
.bars { display: grid; grid-template-columns: minmax(6.2rem, max-content) 1fr; gap: 0 0.5rem; align-items: center; font-variant-numeric: tabular-nums }
.who { display: flex; gap: 0.5rem; justify-content: space-between }
.who b { flex: none; color: var(--primary-text); font-weight: 600 }
i { height: 6px; border-radius: 3px; transition: width 0.5s }
.saving { background: light-dark(#3f9466, #5fc08b) }
.price { background: color-mix(in srgb, var(--proposal) 55%, var(--card)) }
