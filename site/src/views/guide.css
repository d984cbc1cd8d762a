.guide { width: min(42rem, 100% - 1.5rem); max-width: none }
h2 { font-family: var(--font-heading); font-size: 1.4rem; outline: none }
h3 { margin-block: 1rem 0.2rem; font-size: 1rem }
p { margin: 0 }
ol, ul { margin-block: 0.8rem 0; padding-left: 1.3rem }
li + li { margin-top: 0.45rem }
