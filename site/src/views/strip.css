#strip {
  flex: 1;
  min-height: 0;
  max-height: var(--list-height);
  overflow-y: auto;
  padding: 0.5rem 0.75rem;
  border: 1px solid var(--border);
  border-radius: var(--radius);
  background: var(--card);
}

/* A finger paints sideways, and scrolls up and down. */
.rows { cursor: crosshair; touch-action: pan-y pinch-zoom; user-select: none; -webkit-user-select: none }
