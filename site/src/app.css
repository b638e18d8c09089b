main { display: flex; flex-direction: column; gap: 0.5rem; min-width: 0; min-height: 0; padding: 0.75rem 1rem 0.5rem }

/* With room for it, the page fills the window, and the track scrolls inside. */
@media screen and (width >= 1000px) and (height >= 600px) {
  .app { display: grid; grid-template: auto minmax(0, 1fr) / minmax(0, 1fr) 19.5rem; height: 100dvh; --list-height: none }
}

.panel { display: flex; flex: 1; flex-direction: column; gap: 0.5rem; min-height: 0; margin: 0; padding: 0 }
.scroller { display: grid; grid-template-columns: minmax(0, 1fr); grid-auto-rows: max-content; gap: 0.6rem; max-height: var(--list-height); padding: 2px; overflow-y: auto }

@media print {
  .app { display: none }
}
