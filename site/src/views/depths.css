dl { display: flex; flex-wrap: wrap; gap: 0.1rem 1.1rem; margin: 0; font-size: 0.8rem; font-variant-numeric: tabular-nums }
dl > div { display: flex; gap: 0.4rem; margin: 0 }
dt { font-weight: 400; color: var(--muted-foreground); overflow-wrap: anywhere }
dd { margin: 0 }
