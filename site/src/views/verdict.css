.verdict { display: grid; gap: .4rem; margin-top: .2rem; padding: .8rem .9rem; border-radius: 12px }
.missed { background: #fde8e1 }
.missed h3 { color: var(--wrong) }
.missed button { background: white }
.solved { background: #e2f4d9 }
.solved h3 { color: var(--right) }

h3 { display: flex; align-items: center; justify-content: space-between }
h3 :global(svg) { fill: var(--gold); color: #8a6206 }
.helped h3 :global(svg) { fill: var(--sprout); color: var(--right) }
