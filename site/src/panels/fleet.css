details { margin: 0; padding: 0; border: 0; border-bottom: 1px solid var(--border); border-radius: 0 }
summary { display: flex; align-items: center; gap: 0.9rem; padding: 0.7rem 0 }
summary span { flex: 1; min-width: 0; line-height: 1.3 }
small { display: block; color: var(--muted-foreground); font-weight: 400 }

.fields.thirds { grid-template-columns: 1fr 1fr 1.15fr; gap: 0.5rem }
footer { display: flex; align-items: center; gap: 0.25rem; padding: 0.5rem 0 }
footer small { flex: 1 }
.value { margin-top: 1rem }
