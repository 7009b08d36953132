/* The map is square, and this leaves room for the top bar and the caption. */
.stage { --map-width: min(100%, max(22rem, 100dvh - 8.5rem)); color: white }

.frame { position: relative; width: var(--map-width); margin-inline: auto }

.tools { position: absolute; top: 0; right: 0; display: flex; gap: .25rem }

.tools .pencil[aria-checked=true] { border-color: white; background: var(--gold); color: var(--ink) }

@media (forced-colors: active) {
  .tools .pencil[aria-checked=true] { forced-color-adjust: none; outline-color: CanvasText }
}

.caption {
  min-height: 3em;
  margin: .5rem 0 0;
  text-align: center;
  text-wrap: balance;
  font-size: 1.05rem;
}

.sky {
  position: absolute;
  top: 0;
  left: 0;
  display: flex;
  align-items: center;
  gap: .35em;
  margin: 0;
  font: 700 clamp(1.05rem, 2vw, 1.5rem) var(--serif);
  pointer-events: none;
}

.sky :global(svg) { color: #ffe08a }

@media (width < calc(25rem + 360px)) {
  .stage { order: -1 }
}

/* On a small map the tools would cover Ada's bell, and sooner on a touch screen, where they're larger. */
@media (width < 47.5rem), (pointer: coarse) and ((width < 54.375rem) or (height < 37.5rem)) {
  .tools { top: calc(100% + .5rem) }

  .caption {
    display: grid;
    align-items: center;
    width: var(--map-width);
    min-height: 3.2rem;
    margin-inline: auto;
    padding: 0 9.2rem 0 .3rem;
    text-align: start;
    font-size: .85rem;
    line-height: 1.25;
  }

  .stage:has(.pencil) .caption { padding-right: 12.2rem }
}

/* With large text and the goal beside the map, there's no room for the caption next to the tools. */
@media (calc(25rem + 360px) <= width < 47.5rem) {
  .stage:has(.tools) .caption { margin-top: calc(var(--control-height) + .75rem); padding: 0 }
}
