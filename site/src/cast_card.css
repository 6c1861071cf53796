.stand-ins { width: 40rem }
.outcome { display: grid; gap: 0.6rem; margin-block: 0.75rem; padding: 0.9rem; border: 1px solid var(--success-mark); border-radius: var(--radius) }
.outcome.moves { border-color: var(--border) }
.outcome h3 { display: flex; align-items: center; gap: 0.4rem; margin: 0; font-size: 0.95rem }
.outcome .row { --gap: 0.4rem }
