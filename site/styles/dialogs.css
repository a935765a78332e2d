/* The list of rooms, and the help. */
:root:has(:modal) { overflow: hidden }

dialog.booklet { display: block; width: min(58rem, 100vw - 1rem); max-width: none; background: var(--paper) }
dialog.help { width: min(42rem, 100vw - 1rem) }
dialog.booklet > * { margin-block: 0 0.5rem }
.booklet > header { display: flex; align-items: center; gap: 0.4rem }
.booklet > header > :first-child { flex: 1 }
.booklet > header h2 { font-size: 1.6rem }
dialog.booklet > h3 { margin-top: 1.1rem; font: 700 1.15rem var(--font-heading) }

.doors { display: grid; grid-template-columns: repeat(6, minmax(0, 1fr)); gap: 0.5rem }
.door {
  display: grid;
  grid-template: auto 1fr auto auto / 100%;
  gap: 0.15rem;
  justify-items: center;
  padding: 0.5rem 0.3rem;
  border: 2px solid var(--edge);
  border-radius: var(--radius);
  background: var(--sheet);
  font-size: 0.8rem;
  line-height: 1.2;
  text-align: center;
}
.door:hover, .door[aria-current] { border-color: var(--primary) }
.thumbnail { --stage-height: 5.5rem; display: grid; align-items: center; width: 100%; height: 5.7rem }
.booklet .playroom { border-radius: 5px }

.cycle { display: flex; align-items: center; justify-content: center; gap: 0.5rem; padding: 0.4rem; border-radius: var(--radius); background: #f8e6c0; color: var(--ink) }
.cycle .portrait { width: min(4.5rem, 15vw) }
.line-ups { display: grid; grid-template-columns: repeat(4, 1fr); gap: 0.75rem }
.line-ups figure { margin: 0 }
.line-ups figcaption { margin-top: 0.3rem; font-size: 0.8rem; line-height: 1.25; text-align: center }
.with-jack { --stage-height: 11rem }

@media (max-width: 50rem) {
  dialog.booklet { padding: 1rem 0.75rem }
  .doors { grid-template-columns: repeat(3, minmax(0, 1fr)) }
  .line-ups { grid-template-columns: 1fr 1fr }
}
