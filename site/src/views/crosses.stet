// The pencil's crosses. They're drawn on top, since an arrowhead can be in the same place.
import ../rules/cast { name_of }
import ../rules/island { Plot, Population }
import ../rules/layout { cross_arm, cross_spot, cross_thickness }

const shape = diagonals(cross_arm)

fn diagonals(arm: Int) -> Text { "M-{arm}-{arm}L{arm} {arm}M{arm}-{arm}L-{arm} {arm}" }

pub view Crosses(population: Population, plots: [Plot]) {
  <g aria-hidden="true">
    for plot in plots key (plot.viewer, plot.hidden) {
      <g
        class="cross"
        transform="translate({cross_spot(population, plot).svg()})"
        data-cross="{name_of(plot.hidden)} from {name_of(plot.viewer)}"
      >
        <path class="edge" d={shape} stroke-width={cross_thickness}/>
        <path d={shape}/>
      </g>
    }
  </g>
}
