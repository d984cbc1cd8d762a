/* The map takes up any room that the column beside it leaves. */
.heat, .charted { flex: 1 }
.charted { grid-template-rows: 1fr auto }
#heat-map { position: relative; min-height: clamp(6rem, 10vh, 12rem); cursor: pointer }
.traced-row { position: absolute; inset-inline: 0; margin-top: -0.5px; border-top: 1px solid var(--foreground); pointer-events: none }
.nothing { position: absolute; inset: 0; display: grid; place-items: center; margin: 0; color: var(--muted-foreground) }

.gutter { position: relative }
#marked-rows { position: absolute; right: 0.35rem; width: 5px; border-radius: 2px; background: var(--ink-marked) }

.ramp { width: 6rem; height: 0.55rem; border-radius: 2px; background: linear-gradient(to right, var(--ink-down), transparent, var(--ink-up)) }
