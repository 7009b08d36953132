// What the browser keeps for the player.
import storage

import ../rules/almanac { levels }
import ../rules/island { Plot }
import ../rules/place { Place }
import ../rules/record { Record }

live record_slot = storage.slot("record", Record {})

// Each tab has its own hedges, so that two of them can't overwrite each other's work.
live drafts = storage.slot("drafts", Map<Text, List<Plot>>(), area: :tab)

pub live awards = levels.map(level => @record_slot.value.award(level))

pub fn record_win(place: Place, hedges: Int) {
  level = place.as_level() else return
  @record_slot.change(it => it.add(level.title, hedges))
}

pub fn draft_for(place: Place) -> List<Plot> { @drafts.value.get(place.slug()) else [] }

pub fn keep_draft(place: Place, planted: List<Plot>) {
  @drafts.change(it => it[place.slug()] = planted)
}
