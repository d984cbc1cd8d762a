/* Its width is fixed, or a new count could rewrap the header and move the chart during a drag. */
.tally { width: 14rem; text-align: right; margin: 0; color: var(--muted-foreground); font-variant-numeric: tabular-nums; white-space: nowrap }
.tally strong { font-size: 1.5rem; line-height: 1; color: var(--primary-text) }

.starting-points { display: flex; flex-wrap: wrap; gap: 0.35rem }
.starting-points button { flex: none; border-radius: 1rem }
.starting-points [aria-pressed="true"] { background: var(--primary); border-color: var(--primary); color: var(--primary-foreground) }

@media (max-width: 40rem) {
  .tally { text-align: left }
  .starting-points { flex-wrap: nowrap; overflow-x: auto; margin: -2px; padding: 2px }
}
