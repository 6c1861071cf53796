.act { display: flex; flex: 1; align-items: center; gap: 0.9rem; min-width: 0; break-inside: avoid }
.act > div { display: grid; flex: 1; min-width: 0; overflow-wrap: anywhere }
.quick-change { display: flex; align-items: center; gap: 0.3rem; color: var(--warning) }
