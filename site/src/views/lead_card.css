#lead-card { flex: 1; gap: 0.5rem; min-height: 12rem; border-top: 3px solid var(--ink-marked) }
h2 { font-family: var(--font-heading); font-size: 1.3rem }
p { margin: 0 }
.empty { flex: 1 }

label, #verdict { font-size: 0.85rem; font-weight: 400 }
.badge { margin-right: 0.3rem }
.relatives { display: flex; flex-wrap: wrap; gap: 0.1rem 0.7rem; font-size: 0.85rem }
.relatives button { font-size: inherit; font-weight: 400 }
