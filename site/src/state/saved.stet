// What the browser keeps for the player.
import storage

import ../rules/almanac { levels }
import ../rules/design { Design }
import ../rules/island { Plot }
import ../rules/place { Place }
import ../rules/record { Record }

const first_design = Design { population: 6, world: 0b010101, hedges: [] }

live design_code = storage.slot("design", first_design.code())
live record_slot = storage.slot("record", Record {})

// Each tab has its own hedges for the puzzles, so that it can't overwrite another's work.
live drafts = storage.slot("drafts", Map<Text, List<Plot>>(), area: :tab)

pub live awards = levels.map(level => @record_slot.value.award(level))
pub live own_design = Design.from_code(@design_code.value) else first_design

pub fn record_win(place: Place, hedges: Int) {
  level = place.as_level() else return
  @record_slot.change(it => it.add(level.title, hedges))
}

pub fn draft_for(place: Place) -> List<Plot> { @drafts.value.get(place.slug()) else [] }

pub fn keep_draft(place: Place, planted: List<Plot>) {
  @drafts.change(it => it[place.slug()] = planted)
}

// A tab that was frozen may have missed a newer island. That one then stands, and is shown.
pub fn keep_design(design: Design) {
  (last_seen, code) = (@design_code.value, design.code())
  @design_code.change(it => if it == last_seen { it = code })
}
