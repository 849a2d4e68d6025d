.feature {
  display: grid;
  grid-template-columns: minmax(0, 1fr);
  gap: 0.25rem;
  padding: 0.625rem 0.625rem 0.375rem;
  border: 1px solid var(--border);
  border-radius: var(--radius);
  background: light-dark(var(--card), #2b2623);
  box-shadow: 0 1px 2px rgb(60 40 20 / 0.1);
  font-size: 0.8125rem;
}

.feature.unfunded { border: 1px dashed var(--input); background: var(--paper); box-shadow: none }
.feature.lit { border: 1px solid var(--spot); box-shadow: 0 0 0 2px var(--spot) }

header { display: flex; gap: 0.375rem; margin-right: 1.25rem }
h3 { margin: 0; font: 600 0.9375rem/1.25 var(--font-sans); overflow-wrap: anywhere }
p { margin: 0 }

.facts, .need, .version-name, .switch, footer { display: flex; align-items: center; justify-content: space-between; gap: 0.375rem }
.own-cost { flex: 1 }
.edit { width: 1.5rem; min-width: 0; height: 1.5rem; min-height: 0; margin: -0.125rem -0.25rem -0.125rem 0; padding: 0; color: var(--muted-foreground) }
.worth { display: inline-flex; align-items: center; gap: 0.2rem; color: var(--tone); font-weight: 600 }
.worth :global(svg) { fill: currentColor }
.facts :global(svg) { width: 0.8125rem; height: 0.8125rem }

.need { color: var(--earth); font-size: 0.75rem; line-height: 1.25 }
.need::before { content: ""; flex: none; width: 0.625rem; height: 0.625rem; border: 1px solid; background: var(--hatch) }
.need.lit { text-decoration: line-through }
.need > :first-child { flex: 1; min-width: 0; overflow-wrap: anywhere }

/* The version in use has a bar down its side and says so, and the other is grayed. */
.version { display: grid; grid-template-columns: minmax(0, 1fr); gap: 0.125rem; padding-left: 0.375rem; border-left: 3px solid var(--border) }
.version.in-use { border-color: var(--tone) }
.version:not(.in-use), .version:not(.in-use) :is(.worth, .need) { color: var(--muted-foreground) }
.version.proposed { border-color: var(--spot); background: color-mix(in srgb, var(--spot) 15%, transparent); color: inherit }
.version-name { align-items: baseline; font-size: 0.75rem; line-height: 1.25 }
.version-name span { min-width: 0; overflow-wrap: anywhere }
.in-use .version-name { font-weight: 600 }
.version-name b { flex: none; padding-inline: 0.375rem; border-radius: 1rem; background: var(--tone); color: var(--card); font-size: 0.6875rem }

footer { min-height: 2.25rem; margin-top: 0.125rem; padding-top: 0.25rem; border-top: 1px solid var(--border) }
.effect, .switch p { flex: 1; color: var(--muted-foreground) }
.effect small { display: block; color: var(--earth); font-size: 0.75rem; overflow-wrap: anywhere }
.effect strong, .switch strong { color: var(--foreground) }

@media print { .feature { break-inside: avoid } button { display: none } }
