.phases { grid-column: 2; display: flex; font-size: 0.7rem; font-weight: 600; letter-spacing: 0.06em; text-transform: uppercase }
.phases span { flex-basis: 0; min-width: 0; padding-block: 0.1rem; text-indent: 0.5rem; overflow: hidden; text-overflow: ellipsis }
.dry { color: var(--dry); background: linear-gradient(to right, rgb(222 150 40 / 0.06), rgb(222 150 40 / 0.28)) }
.wet { color: var(--wet); background: linear-gradient(to right, rgb(50 140 220 / 0.24), rgb(50 140 220 / 0.08)) }

.level-axis, .time-axis { display: flex; font-size: 0.72rem; color: var(--muted-foreground) }
.level-axis { flex-direction: column; justify-content: space-between; padding-right: 0.4rem; line-height: 0; text-align: right }
.time-axis { grid-column: 2; padding-top: 0.2rem }
.time-axis span { flex: 1 1 0; min-width: 0; text-align: center; white-space: nowrap }

/* Other times than the invented twelve may be many or long, so they're set upright or cut short, and never overlap. */
.other-times span { overflow: hidden; text-overflow: ellipsis }
.upright span { align-content: center; max-height: 6rem; line-height: 1; text-align: left; writing-mode: vertical-rl }

/* The layers are the grid lines, and then the dry columns and the wet ones. */
.plot {
  position: relative;
  container-type: inline-size;
  height: clamp(17rem, 34vh, 32rem);
  background:
    linear-gradient(to top, var(--rule) 1px, transparent 1px) 0 0 / 100% calc(100% / 6),
    linear-gradient(to right, transparent, rgb(222 150 40 / 0.1) var(--dry-share), rgb(50 140 220 / 0.09) var(--dry-share), transparent);
}

.plot :global(#all-curves) { opacity: 0.7 }

/* The gray curves would darken the missed genes' pale band, and hide their faint dashes. */
.plot.has-missed :global(#all-curves) { opacity: 0.35 }

.unit { position: absolute; left: 0.5rem; top: 0.2rem; font-size: 0.72rem; color: var(--muted-foreground) }

@media (max-width: 40rem) {
  .unit { max-width: 5rem }
  .time-axis:not(.other-times) span:nth-child(even) { visibility: hidden }
  .upright-on-phone span { align-content: center; max-height: 6rem; line-height: 1; text-align: left; writing-mode: vertical-rl }
}
