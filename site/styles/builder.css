/* The workshop. */

/* The verdict is a .commentary, which panel.css gives two lines and a margin above them. That's
   2.8 × 0.98rem + 0.7rem, rounded up. */
.builder { --verdict-height: 3.45rem }

/* The floor and its verdict have one height whatever they show, so that no change moves a button. */
.builder .scene { display: flex; flex-direction: column; height: calc(var(--stage-height) + var(--verdict-height)) }
.builder .playroom { min-height: 0 }
.builder .commentary { flex: none }

.spot { fill: transparent; outline: none; cursor: pointer }
.spot:hover, .spot:focus-visible { stroke: var(--magic); stroke-width: 4 }

.toybox { display: grid; grid-template-columns: repeat(5, 1fr); gap: 0.35rem }
.toybox button { padding: 0.15rem; border: 3px solid transparent; border-radius: var(--radius); background: #f8e6c0 }
.toybox button[aria-pressed="true"] { border-color: var(--primary); background: #fff }
.toybox svg { display: block; width: 100%; height: auto }
.toybox p { grid-column: 1 / -1; text-align: center }
.eraser { stroke-width: 9 }

.sizes { display: grid; grid-template-columns: 1fr 1fr; gap: 0.4rem }
.sizes div {
  display: flex;
  align-items: center;
  justify-content: space-between;
  border: 1px solid var(--edge);
  border-radius: var(--radius);
  background: var(--sheet);
}
.sizes span { font-size: min(1rem, 4.5vw); font-variant-numeric: tabular-nums; white-space: nowrap }
.sizes button { touch-action: manipulation }

.panel > button { min-height: 2.8rem }

@media (max-width: 50rem) {
  .builder { --stage-height: clamp(16rem, 100dvh - 29rem, min(110vw, 40rem)) }
  /* The commentary is smaller here: 2.6 × 0.86rem + 0.4rem, rounded up. */
  .builder { --verdict-height: 2.65rem }
  .builder .scene { justify-content: center }
  .toybox { gap: 0.2rem }
  .toybox button { padding: 0 }
  .toybox svg { height: 2.4rem }
}
