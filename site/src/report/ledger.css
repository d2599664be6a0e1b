.ledger { display: grid; grid-template-columns: minmax(0, 1.15fr) minmax(0, 1fr) minmax(0, 1fr); align-items: center; gap: 1rem }
h2 { margin: 0 0 0.4rem; font: 500 1.9rem / 1.15 var(--font-heading); text-wrap: balance }
h2 em { color: var(--tone); font-style: normal; white-space: nowrap }

.classes { padding: 0.9rem 1.1rem; border: 1px solid var(--line); border-radius: 14px; background: var(--panel) }
h3 { display: flex; align-items: baseline; justify-content: space-between; margin: 0; font-size: 0.9375rem }
h3 small { color: var(--muted-foreground); font-weight: 400 }

.meter { display: flex; height: 0.5rem; margin-block: 0.6rem; overflow: hidden; border-radius: 1rem }
.meter span { background: var(--tone) }

dl { display: flex; justify-content: space-between; gap: 0.75rem; margin: 0 }
dt { color: var(--tone); font-size: 0.8125rem }
dd { margin: 0; color: var(--muted-foreground); font-size: 0.75rem; font-variant-numeric: tabular-nums }
dd.count { color: var(--foreground); font-size: 1.2rem; line-height: 1.3 }

@media (max-width: 68rem) {
  .ledger { grid-template-columns: repeat(auto-fit, minmax(min(19rem, 100%), 1fr)) }
  hgroup { grid-column: 1 / -1 }
}
