.chart { display: table; width: 100%; margin: 0; table-layout: fixed; border-collapse: collapse }
tr, th, td { border: 0; padding: 0; background: none; text-align: center; vertical-align: middle }

/* Each row has a line through it, like a stave. */
td { height: 2.3rem; background: linear-gradient(var(--rule) 0 0) center / 100% 2px no-repeat }
td.today { background-color: #3b3f7a17 }

.corner { width: 3.4rem; text-align: start; font-size: .78rem; font-weight: 400 }
.never { width: 3rem }

.day {
  display: block;
  width: 100%;
  padding: .4rem 0;
  border-radius: 8px 8px 0 0;
  text-align: center;
  font-weight: 700;
  color: var(--ink);
}

.never .day { font-size: .8rem }
.day:hover { background: #3b3f7a17 }
.day[aria-pressed=true] { background: var(--night); color: white }

.who {
  display: block;
  width: 3.1rem;
  padding: .2rem 0;
  border-radius: 1rem;
  text-align: center;
  font-weight: 700;
}

.mark {
  display: grid;
  place-items: center;
  width: 1.85rem;
  aspect-ratio: 1;
  margin: auto;
  border-radius: 50%;
  forced-color-adjust: none;
}

.wanted { border: 2px dashed #b98409; background: #fff3cf; color: #8a6206 }
.heard { border-radius: 22%; background: var(--wrong); color: white }
.wanted.heard { border: 0; border-radius: 50%; background: var(--right) }

.legend {
  display: flex;
  align-items: center;
  justify-content: center;
  gap: .3rem;
  margin: -.3rem 0 0;
  font-size: .78rem;
  color: var(--muted-foreground);
}

.legend .mark { width: .85rem; margin: 0 0 0 .6rem }

@media (prefers-reduced-motion: no-preference) {
  td .heard { animation: pop 350ms ease-out }
}
