// The stars and sprouts that the browser keeps for the twenty levels.
import storage

import ../rules/almanac { levels }
import ../rules/place { Place }
import ../rules/record { Record, award }

live unaided = storage.slot("record", Record {})
live helped = storage.slot("helped_record", Record {})

pub live awards = levels.map(level => award(level, @unaided.value, @helped.value))

pub fn has_star(place: Place) -> Bool {
  place.as_level() is some(level) and @unaided.value.has_par(level)
}

pub fn record_win(place: Place, hedges: Int, is_helped: Bool) {
  level = place.as_level() else return
  if is_helped {
    @helped.change(it => it.add(level.title, hedges))
  } else {
    @unaided.change(it => it.add(level.title, hedges))
  }
}

// A tab that was frozen may have missed another's star.
pub fn reread() { @unaided.read_again() }
