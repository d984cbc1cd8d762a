.paste-dialog { width: min(36rem, 100% - 1.5rem); max-width: none; font-size: 1rem }
#paste-title { font-family: var(--font-heading); font-size: 1.4rem }
form { max-width: none; gap: 0.7rem }
p { margin: 0 }

/* A list may have 40,000 lines, so the field mustn't grow with its text. */
textarea { field-sizing: fixed }

#list-report { font-size: 0.8rem; color: var(--muted-foreground) }
.unused { display: flex; flex-wrap: wrap; gap: 0.1rem 1.1rem; margin: 0.15rem 0 0; padding: 0; list-style: none }
.unused li { margin: 0; overflow-wrap: anywhere }
.unused b { font-weight: 600; color: var(--foreground) }
