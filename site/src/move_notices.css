.moves { margin: 0.25rem 0 0; padding-inline-start: 1.1rem }
.moved { display: flex; align-items: center; gap: 0.6rem }
.moved p { flex: 1; max-width: none; margin: 0 }
