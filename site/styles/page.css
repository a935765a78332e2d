/* The frame of the page: the masthead, and the playroom with a panel beside or below it. */
:root {
  --radius: 12px;
  --font-sans: ui-rounded, "Hiragino Maru Gothic ProN", Quicksand, "Trebuchet MS", system-ui, sans-serif;
  --font-heading: "Iowan Old Style", Palatino, Georgia, serif;
  --paper: light-dark(#fdf5e6, #251d2e);
  --sheet: light-dark(#fffdf8, #332a3f);
  --edge: light-dark(#e6d5ba, #4d415d);
}

html, body { background: var(--paper) }
.page :where(p, h2, h3) { margin: 0 }
h2 { font-family: var(--font-heading) }

.page {
  --stage-height: max(17rem, 100dvh - 10.5rem);
  max-width: 76rem;
  margin-inline: auto;
  padding: 0 1.5rem 1rem;
  outline: none;
}

.masthead { display: flex; align-items: center; justify-content: space-between; gap: 0.5rem; height: 5rem }
.masthead nav { display: flex; gap: 0.15rem }
.masthead [aria-pressed]:not(:hover) { background: none; color: inherit }
.masthead h1 { position: relative; margin-bottom: 0.5em; font-size: 1.9rem; line-height: 1; white-space: nowrap }

/* The title has a reflection of its own. */
.masthead h1 span {
  position: absolute;
  top: 0.72em;
  left: 0;
  scale: 1 -1;
  color: #2583d6;
  mask-image: linear-gradient(transparent 25%, rgb(0 0 0 / 0.55));
  user-select: none;
}

.table {
  display: grid;
  grid-template: "scene heading" auto "scene panel" 1fr / minmax(0, 1fr) 22rem;
  gap: 1.1rem 2.25rem;
}

.heading { grid-area: heading }
.scene { grid-area: scene; position: sticky; top: 0.5rem; align-self: start }
.panel { grid-area: panel; display: grid; gap: 1.1rem; align-content: start }

@media (max-width: 50rem) {
  .page { --stage-height: max(16rem, 100dvh - 29rem); max-width: 36rem; padding-inline: 0.75rem }
  .masthead { height: 3.4rem }
  .masthead h1 { font-size: min(1.3rem, 5.2vw) }
  .masthead nav { gap: 0 }
  .masthead nav button { min-width: 0; padding-inline: 0.6rem }
  .masthead nav span { display: none }
  .table { grid-template: "heading" "scene" "panel" / minmax(0, 1fr); gap: 0.5rem }
  .scene { position: static }
  .panel { gap: 0.6rem }
}

/* On a short screen the buttons come before the twins' cards, which only repeat what the room shows. */
@media (max-height: 46rem) and (max-width: 50rem), (max-height: 32rem) {
  .twins { order: 1 }
}

@media (prefers-reduced-motion: reduce) {
  .page * { animation: none !important; transition: none !important }
}
