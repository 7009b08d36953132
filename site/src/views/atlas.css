.atlas {
  width: min(50rem, 100vw - 1rem);
  max-width: none;
  background: var(--paper);
  color: var(--ink);
}

header { display: grid; grid-template-columns: 1fr auto; align-items: center; gap: 0 }
header button { grid-area: 1 / 2 }
h2, p { margin: 0 }
h2 { font-size: 1.6rem }
h3 { margin: 0 0 .35rem; font-size: 1.1rem }

.tiles { display: grid; grid-template-columns: repeat(auto-fit, minmax(8.5rem, 1fr)); gap: .4rem }

.tile {
  display: grid;
  align-content: start;
  justify-content: stretch;
  gap: 0;
  padding: .45rem .6rem;
  border: 1px solid var(--rule);
  border-radius: 12px;
  background: white;
  color: var(--ink);
  font-size: .88rem;
  text-align: start;
  text-decoration: none;
}

.tile strong {
  display: flex;
  align-items: center;
  justify-content: space-between;
  font-size: 1.05rem;
}

.tile:hover { border-color: var(--night) }
.tile[aria-current] { border-color: var(--night); box-shadow: 0 0 0 1px var(--night) }

.solved, .sprout { background: #e2f4d9 }
.sprout :global(svg) { fill: var(--sprout); color: var(--right) }
.star { background: #fff3cf }
.star :global(svg) { fill: var(--gold); color: #8a6206 }
.open-sea { background: #e3f3fb }
