header { display: grid; gap: .35rem }

.controls { display: flex; flex-wrap: wrap; align-items: center; gap: 0 .75rem }
.tally { display: grid; min-width: 4.8rem; line-height: 1.25 }
.tally small { color: var(--muted-foreground) }
.play { flex: 1; min-height: 2.8rem; font-size: 1rem }

.region {
  font-size: .74rem;
  font-weight: 700;
  letter-spacing: .07em;
  text-transform: uppercase;
  color: var(--right);
}

details { margin: 0; padding: 0; border: 0 }
summary { padding: 0; font-weight: 400; color: var(--muted-foreground) }
details p { padding-top: .3rem }
