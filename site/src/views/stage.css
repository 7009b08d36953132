/* The map is square, and this leaves room for the top bar and the caption. A height in
   breakpoints.css counts on the 8.5rem. */
.stage { --map-width: min(100%, max(22rem, 100dvh - 8.5rem)); color: white }

.frame { position: relative; width: var(--map-width); margin-inline: auto }

.tools { position: absolute; top: 0; right: 0; display: flex; gap: .25rem }

.tools .pencil[aria-checked=true] { border-color: white; background: var(--gold); color: var(--ink) }

@media (forced-colors: active) {
  .tools .pencil[aria-checked=true] { forced-color-adjust: none; outline-color: CanvasText }
}

.caption {
  min-height: 3em;
  margin: .5rem 0 0;
  text-align: center;
  text-wrap: balance;
  font-size: 1.05rem;
}

.sky {
  position: absolute;
  top: 0;
  left: 0;
  display: flex;
  align-items: center;
  gap: .35em;
  margin: 0;
  font: 700 clamp(1.05rem, 2vw, 1.5rem) var(--serif);
  pointer-events: none;
}

.sky :global(svg) { color: #ffe08a }
