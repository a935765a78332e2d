/* The room's title, the score and the buttons. */
.heading { display: grid; grid-template-columns: 1fr auto; gap: 0.6rem; align-items: center }
.heading hgroup p, .score dt {
  margin: 0;
  color: var(--muted-foreground);
  font-size: 0.72rem;
  font-weight: 700;
  letter-spacing: 0.07em;
  text-transform: uppercase;
}
.heading h2 { font-size: 1.6rem; line-height: 1.15 }
.tip { grid-column: 1 / -1; font-size: 0.98rem; line-height: 1.45 }

.score { display: flex; margin: 0; border: 1px solid var(--edge); border-radius: var(--radius); background: var(--sheet) }
.score div { min-width: 3.9rem; padding: 0.35rem 0.4rem 0.25rem; text-align: center }
.score div + div { border-left: 1px solid var(--edge) }
.score dd { margin: 0; font-size: 1.5rem; font-weight: 800; line-height: 1.15; font-variant-numeric: tabular-nums }

.commentary { min-height: 2.8em; margin-top: 0.7rem; font-size: 0.98rem; line-height: 1.4; text-align: center }

.twins { display: grid; gap: 0.4rem }
.twin {
  display: flex;
  align-items: center;
  gap: 0.15rem;
  padding: 0.3rem 0.3rem 0.3rem 0.8rem;
  border-radius: var(--radius);
  background: color-mix(in srgb, var(--own-light) 45%, var(--cream));
  color: var(--ink);
}
.portrait { display: block; width: 100% }
.pose { flex: none; width: 2.9rem; border-radius: 9px; opacity: 0.3; transition: opacity 200ms, background 200ms }
.pose.current { background: #fff; opacity: 1 }
.twin p { display: grid; flex: 1; font-size: 0.92rem; line-height: 1.3 }
.twin small { color: inherit; font-size: 0.78rem }

.controls { display: flex; gap: 0.75rem; justify-content: center }

.tools { display: grid; grid-auto-columns: 1fr; grid-auto-flow: column; gap: 0.4rem }
.tools button {
  flex-direction: column;
  gap: 0.1rem;
  height: auto;
  padding: 0.45rem 0;
  border: 1px solid var(--edge);
  background: var(--sheet);
  font-size: 0.8rem;
  touch-action: manipulation;
}
.tools button:enabled:hover { border-color: var(--primary) }

.way-up { --way: #ffd23f }
.way-right { --way: #7ed08d }
.way-down { --way: #c4a5f5 }
.way-left { --way: #ffffff }

.pad {
  --key: 4rem;
  display: grid;
  grid-template: ". up ." var(--key) "left down right" var(--key) / var(--key) var(--key) var(--key);
  gap: 0.4rem;
}
.pad .way-up { grid-area: up }
.pad .way-right { grid-area: right }
.pad .way-down { grid-area: down }
.pad .way-left { grid-area: left }
.pad button {
  position: relative;
  border: 2px solid var(--ink);
  border-radius: 14px;
  background: var(--way);
  box-shadow: 0 3px 0 var(--ink);
  touch-action: manipulation;
}
.controls .suggested { outline: 4px solid #ff9f1c; outline-offset: 2px; animation: beckon 700ms infinite alternate }
@keyframes beckon { to { scale: 1.05 } }
.pad button:active { translate: 0 3px; box-shadow: none }
.pad span { position: absolute; display: grid; place-items: center; aspect-ratio: 1; border-radius: 50%; background: var(--own); color: #fff }
.pad span svg { width: 72%; height: 72%; stroke-width: 3.2 }
.toward-right { rotate: 90deg }
.toward-down { rotate: 180deg }
.toward-left { rotate: 270deg }
.pad .nora { top: 7%; left: 7%; width: 58% }
.pad .aron { right: 5%; bottom: 5%; width: 40% }

@media (max-width: 50rem) {
  .heading { gap: 0.3rem }
  .heading h2 { font-size: 1.3rem }
  .score dd { font-size: 1.2rem }
  .tip, .commentary { font-size: 0.86rem; line-height: 1.3 }
  .commentary { min-height: 2.6em; margin-top: 0.4rem }
  .twins { grid-template-columns: 1fr 1fr }
  .twin { padding: 0.2rem 0.2rem 0.2rem 0.5rem }
  .twin p, .twin small { font-size: 0.7rem }
  .pose { width: 2.2rem }
  .pose:not(.current) { display: none }
  .pad { --key: 3.5rem }
}
