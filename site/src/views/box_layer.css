#box-layer { position: absolute; inset: 0; isolation: isolate; cursor: crosshair; touch-action: none; user-select: none; outline: none }

/* A box reaches a little past its times, so that one on a single time can be seen and held. */
.box {
  position: absolute;
  box-sizing: content-box;
  margin: -1px -4px;
  padding-inline: 3px;
  border: 1px dashed var(--foreground);
  border-radius: 2px;
  background: color-mix(in srgb, var(--foreground) 6%, transparent);
  cursor: move;
}

.fit-inside { border-style: solid; box-shadow: 0 0 0 0.5px var(--foreground) }
.box > .box-number { position: absolute; left: 0.4rem; top: -0.6rem; pointer-events: none }

.handle { position: absolute; --reach: 10px; --out: calc(2px - var(--reach)) }
.at-top, .at-bottom { left: 0; right: 0; height: var(--reach); cursor: ns-resize }
.at-left, .at-right { top: 0; bottom: 0; width: var(--reach); cursor: ew-resize }
.at-top, .at-top_left, .at-top_right { top: var(--out) }
.at-bottom, .at-bottom_left, .at-bottom_right { bottom: var(--out) }
.at-left, .at-top_left, .at-bottom_left { left: var(--out) }
.at-right, .at-top_right, .at-bottom_right { right: var(--out) }
.at-top_left, .at-bottom_right { cursor: nwse-resize }
.at-top_right, .at-bottom_left { cursor: nesw-resize }

.at-top_left, .at-top_right, .at-bottom_left, .at-bottom_right {
  width: var(--reach);
  height: var(--reach);
  margin: 2px;
  background: radial-gradient(circle, var(--panel) 2px, var(--foreground) 2.5px 3.5px, transparent 4px);
}

@media (pointer: coarse) {
  .handle { --reach: 18px }
  .at-top_left, .at-top_right, .at-bottom_left, .at-bottom_right { margin: 6px }
}
