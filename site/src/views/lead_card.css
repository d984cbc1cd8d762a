#lead-card { flex: 1; gap: 0.5rem; min-height: 12rem; border-top: 3px solid var(--ink-marked) }
p { margin: 0 }
.empty { flex: 1 }

label, #verdict, #untested { font-size: 0.85rem; font-weight: 400 }
.badge { margin-right: 0.3rem }
