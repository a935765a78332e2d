/* The mirror, the one that's on offer, and the arrows that show how moves are copied. */
:root { --magic: #7440d8 }

.glass { fill: none; opacity: 0.72; transition: transform 550ms ease-in-out }
.glass .glow { stroke: #b5ecff; stroke-width: 36; opacity: 0.3 }
.glass .frame { stroke: #7d8fc9; stroke-width: 17 }
.glass .pane { stroke: #c9f1ff; stroke-width: 12 }
.glass .glints {
  stroke: #fff;
  stroke-width: 6;
  stroke-linecap: round;
  stroke-dasharray: 34 12 4 100;
  animation: glint 5s linear infinite;
}
@keyframes glint { to { translate: 150px } }

.outline, .sight { fill: none; stroke: var(--magic); stroke-linecap: round; animation: appear 250ms 250ms backwards }
.outline { stroke-width: 6; stroke-dasharray: 15 15 }
.sight { stroke-width: 5; stroke-dasharray: 0 12; opacity: 0.6 }
@keyframes appear { from { opacity: 0 } }

.pretend-jack { stroke: #2f6fb5; opacity: 0.5; animation: appear 400ms }
.jack-outline {
  fill: none;
  stroke: var(--magic);
  stroke-width: 6;
  stroke-linecap: round;
  stroke-dasharray: 11 12.2;
  animation: appear 250ms 250ms backwards;
}

.signposts { animation: appear 150ms 330ms backwards }
.signpost { fill: var(--way); stroke-width: 2 }
.signpost.blocked { opacity: 0.55; scale: 0.75 }

.declare {
  display: grid;
  flex: 1;
  gap: 0.15rem;
  max-width: 11rem;
  padding: 0.4rem;
  place-content: center;
  justify-items: center;
  border: 2px dashed var(--edge);
  border-radius: 14px;
  color: var(--muted-foreground);
  opacity: 1;
  font-size: 0.85rem;
  line-height: 1.2;
  text-align: center;
  touch-action: manipulation;
}
.declare svg { width: 2.6rem; overflow: visible; fill: #c9f1ff; stroke: currentColor; stroke-width: 1.5 }
.declare .wedge { fill: var(--own); stroke-linejoin: round }
.declare small { color: inherit; font-size: 0.72rem }
.declare.offered { border: 2px solid var(--ink); background: var(--magic); box-shadow: 0 3px 0 var(--ink); color: #fff }
.declare.offered:active { translate: 0 3px; box-shadow: none }

/* A mirror that would copy the same way only moves the pretend jacks, so it's offered more quietly. */
.declare.same-slant { background: #e7dcfa; color: var(--ink) }
g.same-slant { opacity: 0.4 }
