/* The height is fixed, so that the card below keeps still as the leads come and go. */
.function-chart { container-type: inline-size; height: clamp(27rem, 50vh, 38rem); gap: 0.4rem; --figures: 4.4rem 3.6rem 4.1rem; --unfold: 2.9rem }
.empty { flex: 1; margin: 0 }

.headings, .finding { display: grid; grid-template-columns: minmax(0, 1fr) var(--figures); padding-inline: 0.4rem; text-align: right }
.headings { align-items: end; line-height: 1.2; padding-right: calc(var(--unfold) + 0.4rem); font-size: 0.72rem; color: var(--muted-foreground) }
.headings > :first-child, .name { text-align: left }

/* This heading is wider than its column, so it takes some room from the first. */
.share { margin-left: -2.4rem }
.headings > :first-child { margin-right: 2.5rem }

.leads, .folded { margin: 0; padding: 0; list-style: none }
.leads { flex: 1; overflow-y: auto; scrollbar-width: thin }
.leads li { margin: 0 }
.lead { display: grid; grid-template-columns: minmax(0, 1fr) var(--unfold); align-items: center }

/* Her own experiment may have thousands of leads, which would take most of a second to lay out. */
.lead:nth-child(n + 50) { content-visibility: auto; contain-intrinsic-size: auto 2.6rem }

.folded { grid-column: 1; margin-bottom: 0.2rem }

.finding { width: 100%; gap: 0.15rem 0; align-items: baseline; padding-block: 0.22rem 0.35rem; border-radius: 6px; font-size: 0.8rem; font-variant-numeric: tabular-nums; outline-offset: -2px; --ink: var(--ink-selected) }
.finding:hover { background: color-mix(in srgb, var(--foreground) 5%, transparent) }
.finding[aria-pressed="true"] { --ink: var(--ink-marked); background: color-mix(in srgb, var(--ink) 10%, transparent) }
.name { font-size: 0.92rem; font-weight: 550; line-height: 1.25; overflow-wrap: anywhere }
.folded .name { font-weight: 400 }
.folded .name::before { content: "↳ " / ""; color: var(--muted-foreground) }
.hits, .times { color: var(--muted-foreground) }

.track { grid-column: 1 / -1; height: 6px }
.bar { display: block; height: 100%; border-radius: 3px; background: var(--ink) }
.folded .bar { opacity: 0.55 }

.unfold { gap: 0; padding-inline: 0.3rem; font-size: 0.78rem; color: var(--muted-foreground); outline-offset: -2px }
.unfold[aria-expanded="true"] :global(svg) { rotate: 180deg }

.likeness { display: flex; align-items: center; justify-content: space-between; gap: 0.8rem; padding-top: 0.45rem; border-top: 1px solid var(--rule); font-size: 0.8rem; font-weight: 400; font-variant-numeric: tabular-nums }
.likeness input { flex: 0 0 7rem; width: 7rem; min-height: 0 }

/* With little room, a name has a line to itself, and its figures go beside its bar. */
@container (max-width: 27rem) {
  .headings, .leads { --figures: 4.4rem 3.3rem 3.9rem; --unfold: 2.5rem }
  .share, .headings > :first-child { margin-inline: 0 }
  .name { grid-column: 1 / -1 }
  .track { grid-area: 2 / 1; align-self: center }
}
