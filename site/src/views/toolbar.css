.toolbar { display: flex; flex-wrap: wrap; align-items: center; gap: 0.4rem 0.25rem }

.segmented { margin-left: auto }

.brushes { display: flex; gap: 0.25rem }
.brushes button { padding-inline: 0.6rem }

.brushes [aria-pressed="true"], .look[aria-pressed="true"] {
  border-color: var(--primary);
  background: color-mix(in srgb, var(--primary) 12%, var(--card));
  box-shadow: 0 0 0 1px var(--primary);
}

.swatch { flex: none; box-sizing: border-box; width: 11px; height: 18px; border-radius: 2px }
.for-sound { background: var(--sound-wood) }
.for-worn { background: var(--worn-wood) }
.for-failed { background: var(--failed-wood) }
.for-curve { width: 15px; height: 15px; border: solid var(--curve); border-width: 3px 3px 0 0; border-radius: 0 100% 0 0; background: var(--curve-bed) }
.for-joint { width: 14px; border-block: 4px solid var(--joint-bar) }
.for-locked { width: 14px; height: 15px; background: var(--planks) }
.for-pin { width: 13px; height: 13px }

@media (width < 600px) {
  .brushes { display: grid; grid-template-columns: repeat(4, auto); width: 100% }
  .brushes button { padding-inline: 0.3rem }
}
