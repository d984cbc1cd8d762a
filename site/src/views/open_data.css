.open-dialog { width: min(44rem, 100% - 1.5rem); max-width: none }
h2 { font-family: var(--font-heading); font-size: 1.4rem; outline: none }
form { max-width: none; gap: 0.7rem }
p { margin: 0 }
.link { font-size: inherit }

.chooser { display: grid; grid-template-columns: minmax(0, 1fr); gap: 0.5rem; padding: 0.7rem; border: 1px dashed var(--ink-background); border-radius: var(--radius) }
.chooser p { font-size: 0.85rem; color: var(--muted-foreground) }
pre { margin: 0; padding: 0.4rem 0.6rem; font-size: 0.8rem; overflow-x: auto }
.chosen, #refusal { overflow-wrap: anywhere }

#files-request { max-width: 44rem; margin-inline: auto }
