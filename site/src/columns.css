.board { display: grid; grid-template-columns: repeat(4, minmax(0, 1fr)); gap: 0.625rem }

.lane {
  position: relative;
  display: flex;
  flex-direction: column;
  padding: 0.625rem 0.5rem;
  border-top: 3px solid var(--tone);
  border-radius: 3px 3px 10px 10px;
  background: var(--well);
}

.lane > header { display: grid; grid-template-columns: 1fr auto; align-items: baseline; padding: 0 0.25rem 0.625rem }
h2 { margin: 0; color: var(--tone); font: 700 1.375rem/1.2 var(--font-heading) }
.tally, header p, .vacant { margin: 0; color: var(--muted-foreground); font-size: 0.8125rem }
header p { grid-column: span 2 }
.vacant { position: absolute; inset: 5.5rem 0 auto; text-align: center; pointer-events: none }

.cards { flex: 1; min-height: 4.5rem; padding-block: 0.25rem 0.875rem; gap: 0.875rem }

/* The card draws its own frame, with the handle in its top corner. */
.cards :global(.sortable-row) { position: relative; display: block; padding: 0; border: 0 }
.cards :global(.sortable-handle) { position: absolute; z-index: 1; top: 0.25rem; right: 0.125rem }

/* The line lies in the gap above a card and takes no room, so that it can move during a drag. */
.funding-line {
  position: absolute;
  z-index: 2;
  inset: -1.0625rem -0.5rem auto;
  display: grid;
  place-items: center;
  height: 1.25rem;
  background: linear-gradient(var(--line), var(--line)) center / 100% 3px no-repeat;
  pointer-events: none;
}

.funding-line p {
  margin: 0;
  padding-inline: 0.5rem;
  border-radius: 1rem;
  background: var(--line);
  color: white;
  font-size: 0.6875rem;
  line-height: 1.25rem;
  white-space: nowrap;
}

/* When everything is funded, the line lies under the last card. */
.funding-line:last-child { inset: auto -0.5rem -1.0625rem }

@media screen and (max-width: 52rem) { .board { grid-template-columns: repeat(2, minmax(0, 1fr)) } }
@media screen and (max-width: 32rem) { .board { grid-template-columns: minmax(0, 1fr) } }
