h2 { margin: 0; font: 400 clamp(1.75rem, 3.2vw, 2.75rem)/1.1 var(--font-heading); font-variant-numeric: lining-nums }
h2 strong { color: light-dark(#17693f, #8fe0b0) }
h2.over strong { color: light-dark(#a32a3f, #ff9c9c) }
.lead { max-width: 34rem; min-height: 2lh; margin: 0.5rem 0 1rem; color: var(--muted-foreground); font-size: 0.875rem }
.lead.musts-over { color: var(--warning); font-weight: 600 }

.figures { display: flex; flex-wrap: wrap; gap: 0.5rem 1.75rem; margin: 0 }
.figures > div { display: block }
dt { color: var(--muted-foreground); font-size: 0.75rem; font-weight: 400 }
dd { position: relative; margin: 0; font-size: 1.0625rem; font-weight: 600; line-height: 2rem }
input { width: 9.5rem; min-height: 0; height: 2rem; padding: 0 0.5rem; font: inherit }

/* The message floats, or it would move the button that was being clicked as the field was left. */
small {
  position: absolute;
  z-index: 3;
  top: calc(100% + 0.25rem);
  left: 0;
  width: 15rem;
  padding: 0.375rem 0.625rem;
  border-radius: var(--radius);
  background: var(--destructive-soft);
  color: var(--destructive);
  font: 0.75rem/1.3 var(--font-sans);
}

@media screen and (max-width: 70rem) { .figures { display: grid; grid-template-columns: repeat(2, minmax(0, 12rem)) } }
@media print { .figures { column-gap: 1rem } input { width: 8rem } }
