.act { display: grid; flex: 1; grid-template-columns: auto minmax(0, 1fr) auto; align-items: center; gap: 0.2rem 0.9rem; break-inside: avoid }
.act > div { display: grid; overflow-wrap: anywhere }
.danced .cue, .danced b { color: var(--muted-foreground) }
.quick-change { display: flex; align-items: center; gap: 0.3rem; color: var(--warning) }

@media screen and (width < 36rem) {
  .act { grid-template-columns: auto minmax(0, 1fr) }
  .cue { grid-row: span 2 }
}
