@import "stet/look";

/* The red of theatre seats, on warm paper. Each view's own rules are in the .css file beside it. */
@palette { color: #a32a3f; gray: warm }

:root {
  --radius: 8px;
  --font-heading: "Iowan Old Style", "Palatino Linotype", Palatino, Georgia, "Liberation Serif", serif;
  --paper: light-dark(#f7f2ea, #181514);
  --well: light-dark(#eee6d9, #100e0d);
  --night: #1d1626;
  --spot: light-dark(#e0492b, #ff7a59);
  --line: #b82540;
  --earth: light-dark(#7d5a2c, #d8b37c);
  --hatch: repeating-linear-gradient(135deg, var(--earth) 0 1.5px, transparent 1.5px 4px);
  --gutter: clamp(1rem, 2.5vw, 2rem);
}

[data-column="must"] { --tone: light-dark(#5b4a9e, #a99af0) }
[data-column="should"] { --tone: light-dark(#14727a, #5cc4c9) }
[data-column="could"] { --tone: light-dark(#a3620a, #f0b455) }
[data-column="cut"] { --tone: light-dark(#6f6760, #a39a92) }

html { scroll-padding-top: 4rem }
body { background: var(--paper); font-variant-numeric: tabular-nums }


.form-dialog { width: 27rem }
.form-dialog h2 { font-family: var(--font-heading) }
.form-dialog .field { display: grid; gap: 0.25rem }
.form-dialog .delete { margin-inline-end: auto; color: var(--destructive) }
.form-dialog .add-more { justify-self: start }
.form-dialog .fallback-fields { display: grid; gap: 0.75rem; padding-inline-start: 0.75rem; border-inline-start: 3px solid var(--border) }
.form-dialog .alert { overflow-wrap: anywhere }
.form-dialog .segmented > button { flex: 1 }
.form-dialog .fields { display: grid; grid-template-columns: minmax(0, 1fr); gap: inherit }

/* Only the fields scroll, so a form's notice and buttons stay in view. The padding is for focus rings. */
@media screen {
  .form-dialog:has(.fields), .form-dialog form:has(.fields) { display: flex; flex-direction: column; min-height: 0 }
  .form-dialog .fields { min-height: 4rem; margin: -0.25rem -1rem; padding: 0.25rem 1rem; overflow-y: auto; scroll-padding-block: 2rem }
}

/* Notices stay clear of the trial cut's buttons. */
.page:has(.tray) .toasts { --toasts-inset: auto 1rem 6rem auto }
@media (max-width: 44rem) { .page:has(.tray) .toasts { --toasts-inset: auto 1rem 11rem auto } }
