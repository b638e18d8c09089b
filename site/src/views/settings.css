aside {
  display: grid;
  grid-template-columns: repeat(auto-fit, minmax(16rem, 1fr));
  align-content: start;
  gap: 1.25rem 2.5rem;
  padding: 1rem;
  overflow-y: auto;
  border-left: 1px solid var(--border);
  background: var(--card);
}

section { display: grid; align-content: start; gap: 0.45rem }
h2 { margin: 0; font-size: 1rem }
p { margin: 0; font-size: 0.78rem; line-height: 1.4 }
label { display: flex; justify-content: space-between; align-items: center; font-weight: 400 }
label :global([type="number"]), label :global([inputmode]) { width: 4rem }
.choice { justify-content: start }
aside :global(input:where(:not([type="checkbox"]))) { width: 100%; min-width: 0; padding-inline: 0.5rem 0.2rem; font-variant-numeric: tabular-nums }

.standards { display: grid; grid-template: repeat(4, auto) / 1fr 4rem 4rem; gap: 0.4rem; margin-bottom: 0.3rem }
.names, .standard { display: grid; grid-row: span 4; grid-template-rows: subgrid; align-items: center }
.names { line-height: 1.2 }
.names small { display: block; color: var(--muted-foreground) }
.standard strong { font-size: 0.78rem; text-align: center }
.standard:last-child strong { color: var(--curve) }
.standard:last-child :global(input) { background: color-mix(in srgb, var(--curve-bed) 55%, var(--card)) }

.note { color: var(--muted-foreground) }
.caution { padding: 0.4rem 0.6rem; border-radius: var(--radius); background: var(--breach-bed); color: var(--breach-text) }
