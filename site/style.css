@import "stet/look";

@palette { color: #17795a; gray: warm }

/* The canvases use the same inks, from views/inks.stet. */
:root {
  --font-size: 14px;
  --font-heading: "Iowan Old Style", "Palatino Linotype", Palatino, Charter, Georgia, serif;
  --radius: 8px;
  --paper: light-dark(#f5f2ea, #121412);
  --panel: light-dark(#fffefb, #1b1e1b);
  --rule: light-dark(#e4dfd2, #313631);
  --ink-background: rgb(130 138 132);
  --ink-selected: rgb(26 158 112);
  --ink-marked: rgb(176 62 200);
  --ink-up: rgb(226 84 10);
  --ink-down: rgb(24 108 214);
  --marked-text: light-dark(#8f27a8, #e09af0);
  --dry: light-dark(#96590a, #e6b062);
  --wet: light-dark(#1c659f, #7cbbee);
}

html { scrollbar-gutter: stable }
html, body { background: var(--paper) }

.app { max-width: 110rem; margin-inline: auto; padding: 0 1.25rem 2rem }

.masthead { display: flex; flex-wrap: wrap; align-items: center; gap: 0.5rem 0.75rem; padding-block: 0.8rem }
.masthead > svg { width: 2.1rem; height: 2.1rem; color: var(--primary-text) }
.masthead hgroup { flex: 1 1 16rem; overflow-wrap: anywhere }
.masthead h1 { font-size: 1.45rem; line-height: 1.15 }

.toolbar, .downloads { --gap: 0.2rem }

.panel .eyebrow { font-size: 0.7rem; font-weight: 600; letter-spacing: 0.06em; text-transform: uppercase }
.panel .eyebrow + h2 { font-family: var(--font-heading); font-size: 1.35rem }
hgroup p { margin: 0; font-size: 0.8rem; color: var(--muted-foreground) }

.dashboard { display: grid; grid-template-columns: minmax(0, 1fr) clamp(24rem, 35%, 36rem); gap: 0.9rem; padding: 0 }
.column { display: flex; flex-direction: column; gap: 0.9rem; min-width: 0 }

.panel {
  display: flex;
  flex-direction: column;
  contain: layout style;
  gap: 0.6rem;
  padding: 0.85rem 1rem;
  border: 1px solid var(--rule);
  border-radius: 12px;
  background: var(--panel);
}

.panel > header { display: flex; flex-wrap: wrap; align-items: start; justify-content: space-between; gap: 0.25rem 1rem }
.panel > header hgroup { flex: 1 1 14rem; overflow-wrap: anywhere }
.panel h2 { font-size: 1.1rem; line-height: 1.3 }

/* A slim panel has its title, a readout and a key on one line. */
.slim { gap: 0.35rem; padding-block: 0.6rem 0.7rem }
.slim > header { align-items: baseline; column-gap: 0.7rem }
.slim h2 { font-size: 1rem }
.readout, .key { margin: 0; font-size: 0.8rem; color: var(--muted-foreground); white-space: nowrap }
.readout { flex: 1 1 14rem; min-width: 0; overflow: hidden; text-overflow: ellipsis }
.key { display: flex; align-items: center; gap: 0.35rem }

/* The time chart and the heat map share these columns, so that their times line up. */
.charted { display: grid; grid-template-columns: 1.6rem minmax(0, 1fr) }

.relatives { display: flex; flex-wrap: wrap; gap: 0.1rem 0.7rem; font-size: 0.85rem }
.relatives button { font-size: inherit; font-weight: 400 }

/* Her names may be of any length, and have no spaces. So each one either wraps anywhere, or is shortened. */
.relatives button, .long-table button.link, .outcome { max-width: 100%; white-space: normal; overflow-wrap: anywhere; text-align: left }
.shortened { min-width: 0; overflow: hidden; white-space: nowrap; text-overflow: ellipsis }

.panel > .tab-row { align-items: center }
.listing { display: flex; flex-direction: column; gap: 0.6rem; height: 28rem; padding: 0 }
.listing > p { margin: 0; font-size: 0.85rem }
.table-tools label { max-width: 100%; font-weight: 400 }
.outcome { display: block; color: var(--muted-foreground) }
.long-table tr { --row-background: var(--panel) }
.long-table th { background-color: var(--panel) }
.long-table table { min-width: 46rem }
.long-table { flex: 1; min-height: 0; max-height: 28rem }
.long-table tr:has([aria-pressed="true"]) { --row-background: color-mix(in srgb, var(--ink-selected) 12%, var(--panel)) }

.box-number {
  flex: none;
  min-width: 1.15rem;
  border-radius: 1rem;
  background: var(--foreground);
  color: var(--panel);
  font: 700 0.7rem / 1.15rem var(--font-sans);
  text-align: center;
}

canvas.fill { position: absolute; inset: 0; width: 100%; height: 100% }

@media (max-width: 62rem) {
  .app { padding-inline: 0.6rem }
  .dashboard { grid-template-columns: minmax(0, 1fr) }
  .panel { padding-inline: 0.7rem }

  /* In one column, the leads come straight after the chart that they answer. */
  .column { display: contents }
  .column:first-child > :first-child { order: -2 }
  .column + .column > * { order: -1 }
}

@media (max-width: 40rem) {
  .readout { order: 1; flex-basis: 100%; min-height: 2lh; white-space: normal }
}
