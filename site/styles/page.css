/* The frame of the page: the masthead, and the playroom with a panel beside or below it. */
:root {
  --radius: 12px;
  --font-sans: ui-rounded, "Hiragino Maru Gothic ProN", Quicksand, "Trebuchet MS", system-ui, sans-serif;
  --font-heading: "Iowan Old Style", Palatino, Georgia, serif;
  --paper: light-dark(#fdf5e6, #251d2e);
  --sheet: light-dark(#fffdf8, #332a3f);
  --edge: light-dark(#e6d5ba, #4d415d);
}

html, body { background: var(--paper) }
h2 { font-family: var(--font-heading) }

.page {
  --stage-height: max(20rem, 100dvh - 10.5rem);
  max-width: 76rem;
  margin-inline: auto;
  padding: 0 1.5rem 1rem;
  outline: none;
}

.masthead { display: flex; align-items: center; justify-content: space-between; gap: 0.5rem; height: 5rem }
.masthead h1 { font-size: 1.7rem; line-height: 1; white-space: nowrap }

.table {
  display: grid;
  grid-template: "scene heading" auto "scene panel" 1fr / minmax(0, 1fr) 22rem;
  gap: 1.1rem 2.25rem;
}

.heading { grid-area: heading }
.scene { grid-area: scene }
.panel { grid-area: panel; display: grid; gap: 1.1rem; align-content: start }

@media (max-width: 50rem) {
  .page { --stage-height: max(17rem, 100dvh - 29rem); max-width: 36rem; padding-inline: 0.75rem }
  .masthead { height: 3.4rem }
  .masthead h1 { font-size: 1.2rem }
  .table { grid-template: "heading" "scene" "panel" / minmax(0, 1fr); gap: 0.5rem }
  .panel { gap: 0.6rem }
}

@media (prefers-reduced-motion: reduce) {
  .page * { animation: none !important; transition: none !important }
}
