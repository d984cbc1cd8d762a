svg { position: absolute; inset: 0; width: 100%; height: 100%; overflow: visible }
polyline { fill: none; stroke: var(--foreground); stroke-width: 2px; stroke-linejoin: round; vector-effect: non-scaling-stroke }
.halo { stroke: var(--panel); stroke-width: 5px }

/* The name is centered on the peak, unless that would take it past the side of the chart. */
#trace-name { position: absolute; left: calc(var(--across) * 1%); z-index: 1; max-width: 14rem; --shift: clamp(var(--across) * -1cqw, -50%, (100 - var(--across)) * 1cqw - 100%); padding: 0 0.4rem; border-radius: 4px; background: var(--foreground); color: var(--panel); font-size: 0.78rem; font-weight: 600; translate: var(--shift) -130%; pointer-events: none }
#trace-name.below { translate: var(--shift) 30% }

.chart-key { position: absolute; left: 0.5rem; bottom: 0.25rem; max-width: min(18rem, 100% - 1rem); margin: 0; padding: 0; list-style: none; font-size: 0.72rem; line-height: 1.35; color: var(--muted-foreground) }
li { margin: 0 }
li::before { content: ""; display: inline-block; width: 0.9rem; margin-right: 0.35rem; border-top: 2px solid var(--ink); vertical-align: middle }
.background { --ink: var(--ink-background) }
.selected { --ink: var(--ink-selected) }
.marked { --ink: var(--ink-marked) }
.missed { --ink: color-mix(in srgb, var(--ink-marked) 45%, transparent) }
.missed::before { border-top-style: dashed }
