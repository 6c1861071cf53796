.totals { display: flex; flex-wrap: wrap; gap: 0.5rem 2rem }
.totals dt { color: var(--muted-foreground); font-size: 0.85rem }
.totals dd { margin: 0; font-size: 1.4rem; font-weight: 600 }

.act { display: grid; flex: 1; grid-template-columns: auto 4.2rem minmax(0, 1fr) auto; align-items: center; gap: 0.2rem 0.9rem; break-inside: avoid }
.act > div { display: grid; overflow-wrap: anywhere }
.clock { font-weight: 600; font-variant-numeric: tabular-nums }
.length { color: var(--muted-foreground); font-size: 0.8rem }
.sign { display: grid; place-items: center; min-width: 2rem; color: var(--muted-foreground) }
.pause b { font-style: italic }
.danced .cue, .danced b { color: var(--muted-foreground) }
.wait { display: flex; align-items: center; gap: 0.3rem; color: var(--warning) }

@media screen and (width < 36rem) {
  .act { grid-template-columns: auto 4.2rem minmax(0, 1fr); column-gap: 0.5rem }
  .cue, .sign, .when { grid-row: span 2 }
}

/* The only buttons in the list are for changing it. */
@media print {
  :global(li:has(.act) button) { display: none }
}
