.totals { display: grid; grid-template-columns: repeat(4, 1fr); gap: 0; margin: 0; border-bottom: 1px solid var(--border); background: var(--card) }
.totals > div { position: relative; display: block; min-width: 0; padding: 0.55rem 0.5rem 0.55rem 1.25rem }
.totals > div:last-child { background: color-mix(in srgb, var(--primary) 9%, var(--card)) }

dt, .note { margin: 0; color: var(--muted-foreground); font-size: 0.78rem }
.amount { margin: 0; font-size: 1.4rem; font-weight: 650; line-height: 1.2; font-variant-numeric: tabular-nums }
.note span { font-weight: 600 }

.caption { background: var(--card); text-align: center }
.caption :global(.basis) { margin: 0; padding: 0.1rem; border-bottom: 1px solid var(--border) }

@media (width > 640px) {
  .totals > div + div { border-left: 1px solid var(--border) }
  .totals > div + div::before {
    content: "+" / "";
    position: absolute;
    inset: calc(50% - 10px) auto auto -10px;
    width: 20px;
    height: 20px;
    border: 1px solid var(--border);
    border-radius: 50%;
    background: var(--card);
    color: var(--muted-foreground);
    line-height: 17px;
    text-align: center;
  }
  .totals > div:last-child::before { content: "=" / "" }
}

@media (width <= 640px) {
  .totals { grid-template-columns: 1fr 1fr }
  .totals > div { padding: 0.4rem 0.75rem }
  .amount { font-size: 1.15rem }
}
