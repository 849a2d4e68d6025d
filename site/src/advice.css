aside { display: grid; grid-template-columns: minmax(0, 1fr); align-content: start; gap: 0.625rem; font-size: 0.8125rem }
.offers { display: grid; grid-template-columns: repeat(auto-fill, minmax(15rem, 1fr)); gap: 0.625rem; margin: 0; padding: 0 }
p, dl, dd { margin: 0 }

.offer {
  display: flex;
  flex-direction: column;
  gap: 0.25rem;
  padding: 0.75rem 0.75rem 0.5rem;
  border: 1px solid var(--border);
  border-radius: var(--radius);
  background: var(--card);
  overflow-wrap: anywhere;
}

.offer:hover, .offer:focus-within { border-color: var(--spot); box-shadow: 0 0 0 1px var(--spot) }
h3 { margin: 0; font: 700 1.0625rem/1.2 var(--font-heading) }
.caveat { color: var(--muted-foreground) }
.freed { color: var(--earth) }

dl { display: block }
dl > div, footer { display: flex; align-items: baseline; justify-content: space-between; gap: 0.5rem }
dt, footer span { color: var(--muted-foreground); font-size: inherit; font-weight: 400 }
.real dt { color: var(--foreground); font-weight: 600 }
.real dd { color: var(--success); font-size: 1.0625rem; font-weight: 700 }

/* The solid part is what the cards promise, and the hatched part is the groundwork that goes too. */
.gain { display: flex; height: 0.5rem; background: var(--hatch) }
.gain span { background: var(--muted-foreground) }

footer { margin-top: auto; padding-top: 0.25rem }
.nothing { grid-column: 1 / -1; padding: 1rem; border-radius: var(--radius); background: var(--well); color: var(--muted-foreground) }

/* With no room beside the board, the suggestions go above it, in a row that scrolls. */
@media screen and (max-width: 76rem) {
  aside { order: -1 }
  .offers { grid-template-columns: none; grid-auto-flow: column; grid-auto-columns: minmax(16.5rem, 1fr); padding: 1px; overflow-x: auto }
}

@media print { button { display: none } }
