section { padding: 0.75rem 1rem; border: 1px solid var(--border); border-radius: var(--radius); background: var(--card) }
h2 { margin: 0 0 0.25rem; font-size: 1rem }
ul, p { margin: 0; padding: 0 }
li { display: grid; grid-template-columns: auto 7.5rem 1fr; align-items: center; gap: 0.6rem; margin: 0; padding-block: 0.4rem }
li + li { border-top: 1px solid var(--border) }
button { justify-self: start; font-variant-numeric: tabular-nums }

.unmet-list { border-color: var(--breach) }
.unmet-list h2 { color: var(--breach-text) }
