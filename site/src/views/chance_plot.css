figure { position: relative; flex: 1; display: flex; flex-direction: column; min-height: 5.5rem; max-height: 11rem; margin: 0; padding-top: 1.2rem }
svg { flex: 1 1 0; width: 100%; min-height: 0; border-bottom: 1px solid var(--ink-background); fill: var(--ink-background); opacity: 0.75 }
figcaption { display: flex; justify-content: space-between; margin: 0; font-size: 0.72rem; line-height: 1.2rem; color: var(--muted-foreground) }

.observed { position: absolute; top: 0; bottom: 1.2rem; border-left: 2px solid var(--ink-marked); translate: -1px }
.observed span { position: absolute; left: 0.3rem; font-size: 0.8rem; line-height: 1.1; font-weight: 600; white-space: nowrap; color: var(--marked-text) }
.leftward span { left: auto; right: 0.4rem }
