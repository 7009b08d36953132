header { display: grid; gap: .35rem }

.controls { display: flex; align-items: center; gap: .75rem }
.tally { display: grid; min-width: 4.8rem; line-height: 1.25 }
.tally small { color: var(--muted-foreground) }
.play { flex: 1; min-height: 2.8rem; font-size: 1rem }

/* It stays in the page while it's empty, so that a screen reader hears it fill. */
.outcome:not(:has(*)) { position: absolute }

.verdict { display: grid; gap: .4rem; padding: .8rem .9rem; border-radius: 12px }
.missed { background: #fde8e1 }
.missed h3 { color: var(--wrong) }
.solved { background: #e2f4d9 }
.solved h3 { color: var(--right) }
