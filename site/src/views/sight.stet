// The lines of sight. Each pair of islanders has two, side by side, one for each direction.
import math { pi }

import ../rules/cast { name_of }
import ../rules/island { Island, Islander, Plot, Population, all_plots }
import ../rules/layout { Point, heading, spot }

// The two ends of the line from a plot's viewer to the islander beyond it.
fn ends(population: Population, plot: Plot) -> (Point, Point) {
  ahead = heading(population, plot)
  aside = ahead + pi / 2.0
  tail = spot(population, plot.viewer).toward(aside, 5.0).toward(ahead, 58.0)
  tip = spot(population, plot.hidden).toward(aside, 5.0).toward(ahead, -62.0)
  (tail, tip)
}

fn arrow(population: Population, plot: Plot) -> Text {
  (tail, tip) = ends(population, plot)
  ahead = heading(population, plot)
  (left, right) = (tip.toward(ahead - 0.5, -10.0), tip.toward(ahead + 0.5, -10.0))
  "M{tail.svg()}L{tip.svg()}M{left.svg()}L{tip.svg()}L{right.svg()}"
}

// A dotted line from a hedge to the islander whom it hides.
fn shadow(population: Population, plot: Plot) -> Text {
  (tail, tip) = ends(population, plot)
  "M{tail.toward(heading(population, plot), 40.0).svg()}L{tip.svg()}"
}

// The head of that line. It's a shape of its own, or it would be dotted too.
fn arrowhead(population: Population, plot: Plot) -> Text {
  (tip, ahead) = (ends(population, plot).1, heading(population, plot))
  (left, right) = (tip.toward(ahead - 0.42, -30.0), tip.toward(ahead + 0.42, -30.0))
  "M{tip.svg()}L{left.svg()}L{tip.toward(ahead, -19.0).svg()}L{right.svg()}z"
}

// The line that crosses `aim` stands out, and so do all those of `viewer`.
pub view SightLines(island: Island, aim: Plot?, viewer: Islander?) {
  <g aria-hidden="true" class.has-viewer={viewer is not none}>
    for plot in all_plots(island.population) key (plot.viewer, plot.hidden) {
      is_open = island.sees(plot.viewer, plot.hidden)
      <path
        class={if is_open { "sight" } else { "blocked" }}
        class.lit={aim == plot or viewer == plot.viewer}
        d={if is_open { arrow(island.population, plot) } else { shadow(island.population, plot) }}
        data-line="{name_of(plot.viewer)} to {name_of(plot.hidden)}"
      />
    }
  </g>
}

// These are drawn on top, since the hidden islander's own hedge or rocks are in the same place.
pub view Arrowheads(island: Island) {
  <g aria-hidden="true">
    for plot in island.hedges key (plot.viewer, plot.hidden) {
      <path
        class="arrowhead"
        d={arrowhead(island.population, plot)}
        data-head="{name_of(plot.viewer)} to {name_of(plot.hidden)}"
      />
    }
  </g>
}
