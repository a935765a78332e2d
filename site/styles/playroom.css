/* The room and its furniture, which keep their daylight colors in dark mode. */
:root {
  --ink: #46303f;
  --cream: #fff6e3;
}

.nora { --own: #e8485c; --own-light: #f9a9ae; --own-dark: #b52d43 }
.aron { --own: #2583d6; --own-light: #a3d0f5; --own-dark: #1a5fa3 }

.playroom {
  display: block;
  width: min(100%, var(--stage-height, 80dvh) * var(--shape));
  margin-inline: auto;
  border-radius: 14px;
  user-select: none;
  -webkit-tap-highlight-color: transparent;
}

.walls { fill: #8a5a44 }
.wallpaper { fill: #bfe3da }
.stripe { fill: #d3ede5 }
.skirting { fill: var(--cream) }
.floor { fill: #f8e6c0; shape-rendering: crispEdges }
.floor.darker { fill: #f1d9aa }
.shadow { fill: #5a3420; opacity: 0.16; stroke: none }

.inked, .bunting { stroke: var(--ink); stroke-width: 3; stroke-linejoin: round; stroke-linecap: round }
.bunting { stroke-width: 1.5 }
.flag-0 { fill: #f7cd5c }
.flag-1 { fill: #f08f86 }
.flag-2 { fill: var(--cream) }
.flag-3 { fill: #b79be0 }

.mat { fill: var(--own-light); stroke: none }
.mat-edge { fill: var(--own); stroke: none }
.stitches { fill: none; stroke: #fff; stroke-width: 2; stroke-dasharray: 5 6 }
.emblem { fill: #fff; stroke: none }
