.notebook { max-height: calc(100dvh - 5rem); overflow-y: auto; outline: none; gap: .6rem }
.notebook.dreaming { background: #f8f0ff }
.notebook h2 { font-size: 1.35rem }
.notebook :global([role=tabpanel]) { margin: 0; padding: 0 }

header, .daydreams, .days {
  display: flex;
  align-items: center;
  justify-content: space-between;
  gap: .5rem;
}

.daydreams { padding: .6rem .7rem; border-radius: 10px; background: #e9d9fa; font-size: .85rem }
.daydreams button { flex: none }
ol { display: grid; gap: .3rem; margin: 0; padding: 0; list-style: none }

.days { color: var(--muted-foreground) }
.days :global([role=tablist]) { flex: 1; gap: 0 }

.days :global([role=tab]) {
  flex: 1 1 auto;
  justify-content: center;
  min-width: 0;
  padding-inline: .2rem;
}

.thoughts { display: grid; gap: .8rem }
.musing { font: italic 1.08rem/1.35 var(--serif) }

.sides { display: grid; grid-template-columns: 1fr 1fr; gap: .5rem }
section { display: grid; align-content: start; gap: .3rem }
h4 { margin: 0; font: 700 .82rem var(--font-sans) }
.count { padding: 0 .4rem; border-radius: 1rem; background: var(--rule) }

.possibility, .discard, .none {
  padding: .35rem .15rem;
  border: 1px solid var(--rule);
  border-radius: 10px;
}

.possibility {
  display: grid;
  justify-content: center;
  justify-items: center;
  gap: 0;
  background: white;
}

.possibility:hover, .discard:hover { border-color: #8e63c9 }
.truth { border-color: var(--gold); background: #fff3cf }
.none { border-style: dashed; text-align: center; color: var(--muted-foreground) }

.discard {
  display: flex;
  align-items: center;
  gap: .6rem;
  padding-inline: .4rem;
  text-align: start;
}

.discard small { line-height: 1.25; color: var(--ink) }
.discard :global(.eye-row) { position: relative; opacity: .7 }

.discard :global(.eye-row)::after {
  content: "";
  position: absolute;
  inset: 50% -2px auto;
  border-top: 1.5px solid var(--wrong);
  rotate: -6deg;
}
