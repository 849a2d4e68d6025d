.groundwork { min-width: 0 }
header { display: flex; flex-wrap: wrap; align-items: end; justify-content: space-between; gap: 0.5rem 1rem; margin-bottom: 0.75rem }
h2 { margin: 0; color: var(--earth); font: 700 1.375rem/1.2 var(--font-heading) }
header p { max-width: 36rem; margin: 0; color: var(--muted-foreground); font-size: 0.8125rem }

.ledger { margin: 0; padding-inline: 1rem; border: 1px solid var(--border); border-radius: var(--radius); background: var(--background) }
.users { white-space: normal }

@media print { header button { display: none } }
