.halo, .bed, .sprouts, .shine { fill: none; stroke-linecap: round; stroke-linejoin: round }
.halo { stroke: var(--halo, transparent); stroke-width: 42 }
.bed { stroke: var(--soil); stroke-width: 17; opacity: .7; transition: stroke var(--sunset) }
.sprouts { stroke: #b9e58c; stroke-width: 5; stroke-dasharray: .1 10 }

.underside { fill: #175a2e }
.leaves { fill: #2c9145 }
.shine { stroke: #7fd37a; stroke-width: 3 }

/* Five round dashes make the petals. */
.flower {
  fill: var(--gold);
  stroke: #ffd1e6;
  stroke-width: 7;
  stroke-linecap: round;
  stroke-dasharray: 0 1;
  paint-order: stroke;
  transform-box: fill-box;
  transform-origin: center;
}

.yew { fill: #1c5647; stroke: #0a2620; stroke-width: 2; stroke-linejoin: round }
.rock { fill: #c3c6cc; stroke: #6d727c; stroke-width: 2; stroke-linejoin: round }

@media (prefers-reduced-motion: no-preference) {
  .shrub { animation: grow 280ms cubic-bezier(.3, 1.7, .6, 1) backwards }
  .flower { animation: pop 500ms ease-out backwards }
}

@keyframes grow { from { scale: 0 } }
