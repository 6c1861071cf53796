.standings { columns: 24rem; column-gap: 1rem }
.podium { margin-bottom: 1rem; overflow: hidden; border: 1px solid var(--border); border-radius: calc(var(--radius) * 1.4); background: var(--card); break-inside: avoid }
.podium h2 { display: flex; align-items: baseline; justify-content: space-between; margin: 0; padding: 0.6rem 1rem; color: var(--ink); background: var(--tint); font-size: 1.2rem }
.podium h2 small { color: inherit; font: 400 0.8rem var(--font-sans); letter-spacing: 0 }
.placing { display: flex; align-items: center; gap: 0.75rem; padding: 0.6rem 1rem }
.placing + .placing { border-top: 1px solid var(--border) }
.placing > div { display: grid; flex: 1; min-width: 0; overflow-wrap: anywhere }
.placing a { color: inherit; font-weight: 600; text-decoration: none }
.placing a:hover { text-decoration: underline }
.placing small { color: var(--muted-foreground) }
.winner { display: flex; align-items: center; gap: 0.3rem; color: var(--primary-text); white-space: nowrap }
