#gene-card { outline: none }
.empty { flex: 1; margin: 0 }
h3 { font-size: 0.85rem }
.primary { margin-top: auto }

ol { flex: 1; display: grid; margin: 0; padding: 0; list-style: none; font-size: 0.78rem; font-variant-numeric: tabular-nums }
li { display: grid; grid-template-columns: 3.2rem 1fr 3.6rem; align-items: center; margin: 0 }
.time { color: var(--muted-foreground) }
.reads { text-align: right }
.reads-bar { height: 0.7rem; border-radius: 2px; background: rgb(222 150 40) }
.wet .reads-bar { background: rgb(50 140 220) }
