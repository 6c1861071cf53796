.board { display: grid; gap: 0.5rem }
.sizes, .age-row { display: grid; grid-template-columns: 6.5rem repeat(4, minmax(0, 1fr)); gap: 0.5rem; padding-inline: 0.5rem }
.sizes p { margin: 0; padding-inline: 0.7rem }
small { display: block; font: 400 0.8rem / 1.4 var(--font-sans) }
.sizes small { color: var(--muted-foreground) }

.age-row { padding-block: 0.5rem; border-radius: calc(var(--radius) * 1.4); background: color-mix(in srgb, var(--tint) 70%, transparent) }
.age-row h2 { margin: 0; padding: 0.4rem 0.5rem; color: var(--ink) }
.age-row h2 small { color: inherit; letter-spacing: 0 }
.cell { display: grid; gap: 0.3rem; align-content: start }
.cell.vacant { border: 1px dashed color-mix(in srgb, var(--ink) 22%, transparent); border-radius: var(--radius) }
.cell h3 { margin: 0; padding-inline: 0.5rem; color: var(--ink); font-size: 0.85rem }

.tile { padding: 0.5rem 0.7rem; border-radius: var(--radius); color: var(--foreground); background: var(--card); box-shadow: 0 1px 2px #0002; overflow-wrap: anywhere; text-decoration: none }
.tile:hover { box-shadow: 0 0 0 2px var(--ink) }
.tile b { font-weight: 600 }
.tile small { color: var(--muted-foreground) }
.tile.mine small { color: var(--primary-text); font-weight: 600 }

@media (width < 48rem) {
  .sizes, .cell.vacant { display: none }
  .age-row { grid-template-columns: 1fr }
}
