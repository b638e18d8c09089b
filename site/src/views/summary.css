.notice { display: flex; justify-content: space-between; align-items: center; gap: 0.75rem; padding: 0.3rem 0.75rem }
.notice p { margin: 0 }
.notice button { flex: none }

.summary { display: grid; grid-template-columns: 1fr 1.1fr 1fr 1fr; gap: 0.5rem; margin: 0 }

/* There's always room for a line of notes, or the first pin would move the track under the pointer. */
.summary > div {
  display: grid;
  grid-template-columns: auto 1fr;
  align-content: center;
  align-items: center;
  column-gap: 0.65rem;
  min-height: 3.7rem;
  padding: 0.2rem 0.75rem;
  border: 1px solid var(--border);
  border-radius: var(--radius);
  background: var(--card);
  line-height: 1.25;
}

dt { font-weight: 600; color: var(--foreground) }
dd { margin: 0 }
.figure { grid-area: 1 / 1 / 3; font-size: 1.85rem; font-weight: 700; font-variant-numeric: tabular-nums }
.detail { color: var(--muted-foreground); font-size: 0.78rem }
.notes { display: block }

.found .figure { color: var(--breach) }
.listed .figure { color: var(--paint) }
.dropped .figure { color: var(--new) }
.summary > .is-bad { border-color: var(--breach); background: var(--breach-bed) }
.is-bad * { color: var(--breach-text) }

@media screen and (width < 760px) {
  .summary { grid-template-columns: 1fr 1fr }
}

@media print, (width < 1200px) {
  .summary > div { column-gap: 0.45rem; min-height: 3.3rem; padding-inline: 0.5rem }
  .figure { font-size: 1.35rem }
  dt { font-size: 0.8rem }
  .detail { font-size: 0.7rem }
}

@media print {
  .notice { font-weight: 700 }
  .notice button { display: none }
}
