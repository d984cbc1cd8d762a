#gene-card { outline: none }
.empty { flex: 1; margin: 0 }
h3 { font-size: 0.85rem }
.primary { margin-top: auto }

/* The rows share their columns, which widen for her long times and large counts. */
ol { flex: 1; display: grid; grid-template-columns: minmax(3.2rem, max-content) minmax(3rem, 1fr) minmax(3.6rem, max-content); max-height: 26rem; overflow-y: auto; scrollbar-width: thin; margin: 0; padding: 0; list-style: none; font-size: 0.78rem; font-variant-numeric: tabular-nums }
li { grid-column: 1 / -1; display: grid; grid-template-columns: subgrid; align-items: center; margin: 0 }
.time { padding-right: 0.3rem; overflow-wrap: anywhere; color: var(--muted-foreground) }
.reads { text-align: right }
.reads-bar { height: 0.7rem; border-radius: 2px; background: rgb(222 150 40) }
.wet .reads-bar { background: rgb(50 140 220) }
