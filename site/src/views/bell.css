rect { fill: var(--paper) }
.ringing rect { stroke: var(--gold); stroke-width: 4 }
.wish rect { fill: #fff3cf; stroke: #b98409; stroke-width: 2.5; stroke-dasharray: 7 5 }
text { text-anchor: middle; font-size: 20px; font-weight: 700; fill: var(--ink) }

.bell { fill: var(--gold); stroke: #8a6206; stroke-width: 1.8; stroke-linejoin: round }
.ripple { fill: none; stroke: #ffe9a3; stroke-width: 3; opacity: 0; pointer-events: none }

@media (prefers-reduced-motion: no-preference) {
  .ripple { animation: spread 1.1s ease-out }
  .bubble { animation: pop 350ms ease-out }
  .ringing .bell { animation: swing 300ms ease-in-out 4 }
}

@keyframes spread { from { opacity: 1 } to { scale: 3 } }
@keyframes swing { 25% { rotate: 24deg } 75% { rotate: -24deg } }
