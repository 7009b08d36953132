// The island, seen from above.
import ../rules/cast { name_of, person }
import ../rules/garden { Garden }
import ../rules/island { World, all_plots, eye_color }
import ../rules/layout { map_size, spot }
import ./figure { Figure }
import ./hedge { PlotArt }
import ./scenery { Scenery }
import ./sight { SightLines }

pub view IslandMap(garden: Garden, world: World) {
  live population = garden.ground.population

  <svg id="map" viewBox="{-map_size / 2.0} {-map_size / 2.0} {map_size} {map_size}" role="group" aria-label="The island">
    <Scenery population={@population}/>
    <SightLines island={garden.island()}/>
    for plot in all_plots(@population) key (plot.viewer, plot.hidden) {
      <PlotArt population={@population} plot={plot} growth={garden.growth(plot)}/>
    }
    for who in 0..@population {
      <g class="islander" role="img" aria-label="{name_of(who)}, {eye_color(world, who).name} eyes" transform="translate({spot(@population, who).svg()})">
        <Figure person={person(who)} eyes={eye_color(world, who)}/>
      </g>
    }
  </svg>
}
