path, circle { transition: fill var(--sunset), stroke var(--sunset) }

.shallows { fill: #ffffff26 }
.sand { fill: var(--sand); stroke: #ffffffb0; stroke-width: 6 }
.grass { fill: var(--grass) }
.lawn { fill: #fffbd040 }
.shade { fill: #0002 }

.tuft, .waves, .trunk { fill: none; stroke-linecap: round }
.tuft { stroke: #1d5a2b40; stroke-width: 2.5 }
.waves { stroke: #fff5; stroke-width: 3 }
.trunk { stroke: #a98052; stroke-width: 7 }
.frond { fill: var(--palm) }

.sail { fill: #fff8ea }
.hull { fill: #e2574c }

@media (prefers-reduced-motion: no-preference) {
  .boat { animation: bob 2.6s ease-in-out infinite alternate }
}

@keyframes bob { from { rotate: -4deg } to { rotate: 4deg; translate: 0 3px } }
