header {
  grid-column: 1 / -1;
  display: flex;
  flex-wrap: wrap;
  align-items: center;
  gap: 0.4rem;
  padding: 0.5rem 1rem;
  border-bottom: 3px solid var(--worn);
  background: #2b211a;
  color: #f6efe6;
}

h1 { display: flex; align-items: center; gap: 0.5rem; margin: 0 0.75rem 0 0; font-size: 1.1rem; white-space: nowrap }
h1 :global(svg) { color: var(--worn) }

.name { flex: 1 1 6rem; max-width: 22rem; min-width: 0; margin-right: auto; border-color: #ffffff30; background: #ffffff10; color: inherit }

.print { border-color: var(--worn); background: var(--worn); color: #2b211a; font-weight: 600 }

@media (width < 760px) {
  header { column-gap: 0 }
  h1 { margin-right: auto }
  .name { order: 1; flex-basis: 100%; max-width: none }
}
