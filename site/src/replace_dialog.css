.replace { width: 34rem }
.replaced { overflow-wrap: anywhere }
.replaced .moving { display: flex; align-items: center; gap: 0.3rem; color: var(--warning) }
.replace footer { display: flex; justify-content: end; gap: 0.5rem }
