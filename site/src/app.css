.masthead, .overview, .workspace { padding-inline: max(var(--gutter), (100% - 96rem) / 2) }
.masthead, .overview { background: var(--night); color: var(--foreground) }

.masthead { position: sticky; z-index: 5; top: 0; display: flex; align-items: center; gap: 0.5rem 1rem; min-height: 3.25rem }
.brand-and-total { display: flex; flex-wrap: wrap; align-items: center; gap: 0.125rem 1rem; padding-block: 0.25rem }
h1 { margin: 0; font: 700 1.25rem/1.1 var(--font-heading); letter-spacing: 0 }

.repairs { display: grid; justify-items: start; gap: 0.375rem; overflow-wrap: anywhere }
.repairs > * { margin: 0 }

.overview { display: flex; align-items: end; gap: 2rem }
.standing { flex: 1; min-width: 0; padding-block: 0.75rem 1rem }

.workspace { display: grid; grid-template-columns: minmax(0, 1fr) 17.5rem; gap: 2rem 1.25rem; padding-block: 1.25rem 7rem }

@media (max-width: 76rem) {
  .workspace { grid-template-columns: minmax(0, 1fr); gap: 1.25rem }
}

@media screen and (max-width: 52rem) {
  .overview { flex-direction: column; align-items: stretch; gap: 0 }
}

@media print { .page { print-color-adjust: exact; zoom: 0.7 } .masthead { position: static } }
