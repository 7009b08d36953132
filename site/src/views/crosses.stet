// The pencil's crosses. They're drawn on top, since an arrowhead can be in the same place.
import ../rules/cast { name_of }
import ../rules/island { Plot, Population }
import ../rules/layout { cross_spot }

const shape = "M-11-11L11 11M11-11L-11 11"

pub view Crosses(population: Population, plots: [Plot]) {
  <g aria-hidden="true">
    for plot in plots key (plot.viewer, plot.hidden) {
      <g
        class="cross"
        transform="translate({cross_spot(population, plot).svg()})"
        data-cross="{name_of(plot.hidden)} from {name_of(plot.viewer)}"
      >
        <path class="edge" d={shape}/>
        <path d={shape}/>
      </g>
    }
  </g>
}
