/* The twins, and how they move. A move sets --dx, --dy and --spin, and ends where the twin now is. */
.acrobat { stroke-width: 2.5 }
.leotard { fill: var(--own) }
.limb-edge { fill: none; stroke-width: 11.5 }
.limb { fill: none; stroke: var(--own); stroke-width: 6.5 }
.skin { fill: #f0bd93 }
.slipper { fill: #fff }
.hair { fill: #6e3b2a }
.cheeks { stroke: #ee8f83; stroke-width: 6 }
.eyes { stroke-width: 4 }
.face { fill: none; stroke-width: 2 }
.laugh { fill: #b52d43; stroke-width: 1.5 }

.tumbling { animation: travel 420ms ease-in-out }
.tumbling .hop { animation: hop 420ms }
.tumbling .spin { animation: spin 420ms ease-in-out }
.bumping { animation: bump 300ms ease-out }
.bumping .spin { animation: wobble 460ms 80ms }

@keyframes travel { from { translate: calc(-1 * var(--dx)) calc(-1 * var(--dy)) } }
@keyframes spin { from { rotate: calc(-1 * var(--spin)) } }
@keyframes hop {
  0% { animation-timing-function: ease-out }
  45% { translate: 0 -26px; scale: 0.88; animation-timing-function: ease-in }
  88% { translate: 0 3px; scale: 1.07 0.93 }
}
@keyframes bump { 35% { translate: calc(0.24 * var(--dx)) calc(0.24 * var(--dy)) } }
@keyframes wobble { 20% { rotate: -13deg } 50% { rotate: 9deg } 75% { rotate: -4deg } }

.stage .playroom { touch-action: none; box-shadow: 0 10px 30px rgb(70 40 20 / 0.25) }
.aiming { cursor: pointer }
.preview { opacity: 0.38 }
