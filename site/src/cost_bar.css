.cost-bar { margin: 0 }
.track { position: relative; display: flex; height: 1.5rem; margin-top: 1.25rem; background: rgb(255 255 255 / 0.08) }

.piece { flex: none; background: var(--tone); box-shadow: inset -1px 0 var(--night); transition: width 0.4s }
.piece.groundwork { background: var(--hatch) }
.piece.lit { background: var(--spot) }

/* This shades whatever lies past the budget. */
.beyond {
  position: absolute;
  inset: -0.375rem 0 -0.375rem;
  border-left: 2px solid white;
  background: color-mix(in srgb, var(--night) 45%, transparent);
  pointer-events: none;
  transition: left 0.4s;
}

.beyond b { position: absolute; right: 100%; bottom: calc(100% - 0.375rem); padding-inline: 0.375rem; font-size: 0.75rem }
.beyond.near-start b { right: auto }

figcaption { display: flex; flex-wrap: wrap; gap: 0 1rem; margin-top: 0.5rem; color: var(--muted-foreground); font-size: 0.75rem }
figcaption span::before { content: ""; display: inline-block; width: 0.625rem; height: 0.625rem; margin-right: 0.375rem; background: var(--tone) }
figcaption .groundwork::before { background: var(--hatch) }

@media (prefers-reduced-motion: reduce) { .piece, .beyond { transition: none } }
