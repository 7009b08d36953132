// What's shown beside an islander about their bell.
import ../rules/island { Color }
import ../rules/layout { Point }

// The rings spread from (0, 0), where the islander is, and their words are at `place`.
pub view Ringing(color: Color, place: Point) {
  for i in 0..3 {
    <circle class="ripple" r="60" style.animation-delay="{i * 180}ms"/>
  }
  <g class="ringing" transform="translate({place.svg()})">
    <g class="bubble">
      <rect x="-59" y="-21" width="118" height="42" rx="21"/>
      <g transform="translate(-36 -12)"><Bell/></g>
      <text x="15" y="7">
        if color == :blue { "Blue!" } else { "Brown!" }
      </text>
    </g>
  </g>
}

pub view HasRung(evening: Int, place: Point) {
  <g class="rung" transform="translate({place.svg()})">
    <rect x="-33" y="-19" width="66" height="38" rx="19"/>
    <g transform="translate(-11 -12)"><Bell/></g>
    <text x="15" y="7">"{evening}"</text>
  </g>
}

// The target, so that it's in view while the player draws.
pub view Wanted(evening: Int?, place: Point) {
  <g class="wish" transform="translate({place.svg()})">
    <rect x="-39" y="-19" width="78" height="38" rx="19"/>
    if evening is some(number) {
      <g transform="translate(-11 -12)"><Bell/></g>
      <text x="15" y="7">"{number}"</text>
    } else {
      <text y="6">"never"</text>
    }
  </g>
}

view Bell() {
  <path class="bell" d="M0 0q8 1 8 11q0 5 4 8h-24q4-3 4-8q0-10 8-11M-3 21a3 3 0 0 0 6 0z"/>
}
