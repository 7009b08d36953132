// One plot, and whatever is on it.
import ../rules/garden { Growth }
import ../rules/island { Plot, Population }
import ../rules/layout { Point, on_plot }

pub view PlotArt(population: Population, plot: Plot, growth: Growth, is_blooming: Bool) {
  // They're in order down the map, so that a nearer shrub overlaps a farther one.
  live row = [-0.33, -0.11, 0.11, 0.33]
    .map(along => on_plot(population, plot, along))
    .sorted_by(point => point.y.to_int_clamped(-999, 999))
  live bed = [-0.24, 0.0, 0.24].map(along => on_plot(population, plot, along).svg()).join("L")

  <path class="halo" d="M{@bed}"/>
  match growth {
    :bare => {
      <path class="bed" d="M{@bed}"/>
      <path class="sprouts" d="M{@bed}" pathLength="20.5"/>
    }
    :hedge => <Shrubs row={@row} is_blooming={is_blooming}/>
    :yews => <Yews row={[@row[0], @row[3]]}/>
    :rocks => <Rocks row={@row}/>
  }
}

view Shrubs(row: [Point], is_blooming: Bool) {
  for i, point in row key i {
    <g transform="translate({point.svg()})">
      <g class="shrub" style.animation-delay="{i * 35}ms">
        <circle class="underside" cy="3" r="15"/>
        <circle class="leaves" cy="-3" r="14"/>
        <path class="shine" d="M-8-6q2-6 8-6"/>
        if is_blooming {
          <circle
            class="flower"
            cx={i % 2 * 12 - 6}
            cy="-10"
            r="4"
            pathLength="5"
            style.animation-delay="{i * 120}ms"
          />
        }
      </g>
    </g>
  }
}

view Yews(row: [Point]) {
  for i, point in row key i {
    <path class="yew" d="M{point.svg()}m0-28l10 15h-4l8 13h-4l7 13h-34l7-13h-4l8-13h-4z"/>
  }
}

view Rocks(row: [Point]) {
  for i, point in row key i {
    <path
      class="rock"
      d="M-10 5l2-9 8-4 8 4 2 9-9 3z"
      transform="translate({point.svg()}) rotate({i * 50})"
    />
  }
}
