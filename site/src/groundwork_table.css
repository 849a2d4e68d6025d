.groundwork { grid-column: 1 / -1; min-width: 0 }
header { display: flex; flex-wrap: wrap; align-items: end; justify-content: space-between; gap: 0.5rem 1rem; margin-bottom: 0.75rem }
h2 { margin: 0; color: var(--earth); font: 700 1.375rem/1.2 var(--font-heading) }
header p { max-width: 36rem; margin: 0; color: var(--muted-foreground); font-size: 0.8125rem }

.ledger { margin: 0; padding-inline: 1rem; border: 1px solid var(--border); border-radius: var(--radius); background: var(--background) }
.users, .link { white-space: normal; overflow-wrap: anywhere; text-align: start }

.way, .held { font-size: 0.8125rem; white-space: normal; overflow-wrap: anywhere }
.held { margin: 0; color: var(--muted-foreground) }
.way { display: grid; gap: 0.125rem; padding: 0.5rem 0.625rem; border: 1px solid var(--border); border-radius: var(--radius); background: var(--card) }
.way:hover, .way:focus-within { border-color: var(--spot) }
.way footer { display: flex; flex-wrap: wrap; align-items: center; justify-content: end; gap: 0.125rem 0.5rem }
.way footer p { flex: 1 1 9rem; margin: 0 }
.way strong { color: var(--success) }
.way strong.adds { color: var(--destructive) }

/* On a phone each row is a card. A suggestion goes under its label, and has the card's whole width. */
@media screen and (max-width: 30rem) {
  .ledger :global(td:has(.way)) { display: block; padding-inline: 0 }
  .ledger :global(td:has(.way))::before { float: none; display: block; margin: 0 0 0.25rem }
}

@media print { header button, .way button { display: none } }
