.stage { overflow: clip; border: 1px solid var(--line); border-radius: 14px; background: var(--screen) }

.bar {
  display: flex;
  flex-wrap: wrap;
  align-items: center;
  justify-content: space-between;
  gap: 0.25rem 1rem;
  padding: 0.5rem 1.25rem;
}

h2 { margin: 0; font-size: 1.2rem; font-weight: 500; white-space: nowrap }
h2 small { margin-inline-start: 0.35rem; color: var(--muted-foreground); font: 0.8125rem var(--font-sans) }

.screen { cursor: crosshair; outline-offset: -2px; touch-action: pan-y; user-select: none }
.screen.held { cursor: grabbing }

.zoom { display: flex; align-items: center; gap: 0.5rem }

/* Stet's zoom buttons would float over a corner of the picture, and hide its labels. */
.zoom > :global(:last-child) { position: static }

.readout { flex: 1 1 18rem; overflow: hidden; color: var(--muted-foreground); font-size: 0.8125rem; text-align: end; text-overflow: ellipsis; white-space: nowrap }
.readout strong { color: var(--foreground) }

.legend {
  display: flex;
  flex-wrap: wrap;
  justify-content: center;
  gap: 0.25rem 1.25rem;
  margin: 0;
  padding: 0.5rem 1.25rem 0.75rem;
  color: var(--muted-foreground);
  font-size: 0.8125rem;
  list-style: none;
}

.legend li { display: flex; align-items: center; gap: 0.4rem; margin: 0 }
.legend li::before { content: ""; width: 0.7rem; height: 0.7rem; border-radius: 3px; background: var(--tone) }

@media (max-width: 52rem) {
  .bar { padding-inline: 0.75rem }
  .zoom { order: -1; flex: 1 0 100%; flex-wrap: wrap; justify-content: space-between }
  .readout { text-align: start; white-space: normal }
  h2 { font-size: 1rem; white-space: normal }
  h2 small { font-size: 0.75rem }

  /* There's no room for the button that shows everything, and Series does the same. */
  .zoom > :global(:last-child) > :global(:last-child) { display: none }
}
