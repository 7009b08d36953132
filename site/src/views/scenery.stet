// The parts of the map that are only there to look at.
import math { pi, tau }

import ../rules/island { Population }
import ../rules/layout { bearing, center, spot }

// A wobbly circle. Shores that have different phases wobble in different places.
fn shore(radius: F64, phase: F64) -> Text {
  points = List.filled_by(120, step => {
    angle = tau * F64(step) / 120.0
    wobble = 7.0 * (5.0 * angle + 1.0).sin() + 4.0 * (8.0 * angle + phase).sin()
    center.toward(angle, radius + wobble).svg()
  })

  "M{points.join("L")}z"
}

pub view Scenery(population: Population) {
  <g aria-hidden="true">
    <path class="shallows" d={shore(367.0, 2.0)}/>
    <path class="sand" d={shore(346.0, 1.0)}/>
    <path class="grass" d={shore(320.0, 3.0)}/>
    for i in 0..26 {
      // Turning by the golden angle scatters the tufts evenly.
      tuft = center.toward(F64(i) * 2.4, 268.0 + F64(i * 17 % 34))
      <path class="tuft" d="M{tuft.svg()}l-4-7m8 7v-10m4 10l4-7"/>
    }
    for who in 0..population {
      <circle
        class="lawn"
        r="86"
        transform="translate({spot(population, who).toward(bearing(population, who), -22.0).svg()})"
      />
      between = bearing(population, who) + pi / F64(population)
      <g transform="translate({center.toward(between, 302.0).svg()}) scale({1 - who % 2 * 2} 1)">
        <Palm/>
      </g>
    }
    <g transform="translate(318 330)"><Boat/></g>
    <path
      class="waves"
      d="M-360 310q9-9 18 0t18 0t18 0M-320 345q9-9 18 0t18 0M300-285q9-9 18 0t18 0t18 0"
    />
  </g>
}

view Palm() {
  <ellipse class="shade" cx="2" cy="28" rx="22" ry="6"/>
  <path class="trunk" d="M-4 27q-2-22 8-42"/>
  for angle in [-200, -155, -105, -55, -10, 30] {
    <path
      class="frond"
      d="M0 0q16-15 36 2q-18 2-36-2"
      transform="translate(4 -16) rotate({angle})"
    />
  }
}

view Boat() {
  <g class="boat">
    <path class="sail" d="M2-52q24 20 24 46h-24zM-3-40l-18 34h18z"/>
    <path class="hull" d="M-30-2h62q-6 16-20 16h-24q-13 0-18-16"/>
  </g>
}
