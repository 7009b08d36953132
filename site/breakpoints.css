/* The page's columns, and every rule that depends on the window's size. A media query can't use a
   variable, so each size is here with all that it changes. They're in rem, since the panels and the
   tools grow with the browser's font size. The views' own sheets come later, so `.game` is what
   lets a rule here override them. */

/* The goal, the map, and the beliefs or the rules. views/top_bar.css has the same max-width. */
main {
  --goal-width: 22rem;

  display: grid;
  grid-template-columns: var(--goal-width) minmax(0, 1fr) 20rem;
  align-items: start;
  gap: 1rem;
  max-width: 112rem;
  margin-inline: auto;
  padding: 0 1rem .5rem;
}

/* Two columns. Both panels and four gaps take 46rem, which here leaves the map 27.75rem. Below
   that, the rules go under the map, and the beliefs lie over the goal. */
@media (width < 73.75rem) {
  main { grid-template-columns: var(--goal-width) minmax(0, 1fr) }
  .game .primer { grid-column: 1 / -1 }

  .game .notebook {
    /* `covers_goal`, in views/notebook.stet, goes by this. */
    position: fixed;
    z-index: 1;
    inset: auto auto 0 1rem;
    width: var(--goal-width);
    height: 70dvh;
    align-content: start;
    border-radius: 18px 18px 0 0;
    box-shadow: 0 -6px 28px #04283a66;
  }
}

/* One column, as on a phone. The goal and three gaps take 25rem, and stay beside the map while that
   leaves it 360 pixels. The last query in this file has the same width. */
@media (width < calc(25rem + 360px)) {
  main { grid-template-columns: minmax(0, 1fr); gap: .5rem; padding-inline: .5rem }
  .game .top-bar { height: 3.2rem; padding-inline: .5rem }
  .game .stage { order: -1 }

  /* This keeps the map in view when the days are set going, or the gardener marks it. */
  .game .controls { order: -1 }

  /* The beliefs lie below the map, and the page can scroll clear of them. */
  .game .notebook { left: 0; width: 100%; height: 43dvh; padding-top: .6rem }
  main:has(.notebook) { padding-bottom: 44dvh }
}

/* The tools go below a small map, where they would cover Ada's bell. A touch screen's are larger.
   - 47.5rem is that 25rem, and a map of 22.5rem. The last query has the same width.
   - 54.375rem is that 25rem, and a map of 29.375rem.
   - 37.5rem is a map of 29rem, and the 8.5rem that views/stage.css leaves above and below it. */
@media (width < 47.5rem), (pointer: coarse) and ((width < 54.375rem) or (height < 37.5rem)) {
  .game .tools { top: calc(100% + .5rem) }

  /* The padding leaves room for three tools, or for four with the pencil. */
  .game .caption {
    display: grid;
    align-items: center;
    width: var(--map-width);
    min-height: 3.2rem;
    margin-inline: auto;
    padding: 0 9.2rem 0 .3rem;
    text-align: start;
    font-size: .85rem;
    line-height: 1.25;
  }

  .stage:has(.pencil) .caption { padding-right: 12.2rem }
}

/* The two widths above are equal at a font size of 16 pixels. With larger text there's a range
   between them, where the goal is beside the map and the caption has no room next to the tools. */
@media (calc(25rem + 360px) <= width < 47.5rem) {
  .stage:has(.tools) .caption { margin-top: calc(var(--control-height) + .75rem); padding: 0 }
}
