svg {
  display: block;
  width: 100%;
  overflow: visible;
  cursor: crosshair;
  touch-action: none;
  user-select: none;
  -webkit-user-select: none;
  -webkit-tap-highlight-color: transparent;
}

.aiming, .islander { cursor: pointer }
.plot, .islander { outline: none }
/* The look would fade rocks and yews, as it does any control that's disabled. */
.plot { opacity: 1 }
.plot.aimed { --halo: #fff9 }
.plot:focus-visible { --halo: white }

/* An islander lights up just where a tap counts as theirs, so not over the tip of a yew. */
.islander { pointer-events: none }
.spotlight { fill: transparent; stroke-width: 4; transition: fill 150ms; pointer-events: fill }
:where(svg:not(.aiming)) .islander:hover .spotlight { fill: #fff5 }
.islander[aria-pressed=true] .spotlight { fill: #fff7c4cc }
.islander:focus-visible .spotlight { stroke: white }

.ring { fill: none; stroke: var(--advice); stroke-width: 7; pointer-events: none }
.ring.edge { stroke: white; stroke-width: 13 }
/* The ring covers the spotlight's outline, so it shows the focus itself. */
.marked:focus-visible .edge { stroke-width: 24 }

.trail {
  fill: none;
  stroke: #1c6b3566;
  stroke-width: 12;
  stroke-linecap: round;
  stroke-linejoin: round;
  pointer-events: none;
}
