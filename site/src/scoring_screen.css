.desk { display: grid; grid-template-columns: minmax(0, 3fr) minmax(0, 2fr); gap: 1.5rem; align-items: start }
.desk > div { position: sticky; top: 1rem }
.desk h2 { font-size: 1.7rem }
.queue { display: grid; gap: 2px; margin: 0; padding: 0; list-style: none }
.queue li { margin: 0 }
.queue a { display: flex; align-items: center; gap: 0.6rem; padding: 0.4rem 0.6rem; border-radius: var(--radius); color: inherit; text-decoration: none }
.queue a:hover { background: var(--muted) }
.queue a[aria-current] { background: var(--selected) }
.queue a > div { display: grid; flex: 1; min-width: 0; overflow-wrap: anywhere }
.queue small { color: var(--muted-foreground) }

@media (width < 60rem) {
  .desk { grid-template-columns: minmax(0, 1fr) }
  .desk > div { position: static }
}
