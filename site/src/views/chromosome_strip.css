.strip { display: flex; gap: 0.6rem; padding-left: 1.6rem; overflow-x: auto }
.chromosome { flex: 1 1 0; min-width: 2.8rem }
svg { display: block; width: 100%; height: clamp(2.8rem, 5.5vh, 6rem) }

.selected { fill: var(--ink-selected) }
.marked { fill: var(--ink-marked) }
.pointed { fill: var(--rule) }

.arms { display: flex; gap: 1px; height: 7px; margin-top: 2px }
.arms span { border-radius: 4px; background: var(--ink-background); opacity: 0.5 }
.arms span:last-child { flex: 1 }
.caption { display: block; font-size: 0.72rem; line-height: 1.3; text-align: center; color: var(--muted-foreground); white-space: nowrap; overflow: hidden; text-overflow: ellipsis }

.strip.crowded { gap: 2px }
.crowded .chromosome { min-width: 0.95rem }
.crowded .caption { max-height: 5rem; margin: 0.2rem auto 0; writing-mode: vertical-rl }

@media (max-width: 40rem) {
  .strip { gap: 0.25rem; padding-left: 0 }
}
