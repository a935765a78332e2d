/* The end of a routine. It all waits for the last somersault to land. */
.applause {
  display: grid;
  gap: 0.45rem;
  justify-items: center;
  padding: 1rem;
  border: 2px solid #f0b929;
  border-radius: 16px;
  background: var(--sheet);
  text-align: center;
  animation: appear 300ms 300ms backwards;
}
.applause h3 { font: 700 1.45rem/1.1 var(--font-heading) }
.applause .row { justify-content: center; margin-top: 0.3rem }

.stars { display: inline-flex }
.stars svg { width: 1.2rem }
.stars .emblem { fill: var(--edge) }
.stars .earned .emblem { fill: #ffc933; stroke: #a8690f; stroke-width: 3; stroke-linejoin: round }
.applause .stars svg { width: 3rem }
.applause .earned { animation: pop 400ms 450ms backwards }
.applause .earned:nth-child(2) { animation-delay: 600ms }
.applause .earned:nth-child(3) { animation-delay: 750ms }
@keyframes pop { from { scale: 0; rotate: -60deg } 70% { scale: 1.25 } }

.confetti rect { opacity: 0; animation: burst 1400ms 400ms cubic-bezier(0.1, 0.8, 0.3, 1) }
.scrap-0 { fill: #e8485c }
.scrap-1 { fill: #2583d6 }
.scrap-2 { fill: #f5b700 }
.scrap-3 { fill: var(--magic) }
@keyframes burst {
  0%, 85% { opacity: 1 }
  100% { translate: var(--reach) 0; rotate: 400deg }
}

.cheering { animation: cheer 520ms 450ms 3 }
@keyframes cheer { 40% { translate: 0 -16px } }

@media (max-width: 50rem) {
  .applause { gap: 0.3rem; padding: 0.5rem }
  .applause .stars svg { width: 2rem }
  .applause h3 { font-size: 1.15rem }
}
