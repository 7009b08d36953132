// What the browser keeps for the player.
import json
import storage
import widgets/toasts

import ../rules/almanac { levels }
import ../rules/design { Design }
import ../rules/island { Plot }
import ../rules/place { Place }
import ../rules/record { Record }

const first_design = Design { population: 6, world: 0b010101, hedges: [] }

live design_code = storage.slot("design", first_design.code())
live record_slot = storage.slot("record", Record {})

// The hedges of the puzzles that this tab has changed, so that two tabs can try different ones.
live drafts = storage.slot("drafts", Map<Text, List<Plot>>(), area: :tab)

// This is false while saves of hedges are failing, so that the player is told just once.
var is_saving = true

pub live awards = levels.map(level => @record_slot.value.award(level))
pub live own_design = Design.from_code(@design_code.value) else first_design

pub fn record_win(place: Place, hedges: Int) {
  level = place.as_level() else return
  @record_slot.change(it => it.add(level.title, hedges))
}

pub fn draft_for(place: Place) -> List<Plot> {
  @drafts.value.get(place.slug()) else latest_hedges(place.slug()) else []
}

pub fn keep_draft(place: Place, planted: List<Plot>) {
  @drafts.change(it => it[place.slug()] = planted)
  keep_latest_hedges(place.slug(), planted)
}

// An earlier version of the page saved hedges for the tab alone, so closing it would lose them.
// They never replace a puzzle's latest hedges, since opening the page isn't a change.
task rescue_drafts {
  for slug, planted in @drafts.value {
    if Storage.get(:local, latest_key(slug)) is none { keep_latest_hedges(slug, planted) }
  }
}

// The layout that was changed last, in whichever tab. Each puzzle has its own key, so saving one
// can't disturb another, even from two tabs at once.
fn latest_key(slug: Str) -> Text { "hedges/{slug}" }

fn latest_hedges(slug: Str) -> List<Plot>? {
  text = try Storage.get(:local, latest_key(slug))
  planted = json.decode_saved<List<Plot>>(text) catch _ { return none }
  planted
}

fn keep_latest_hedges(slug: Str, planted: List<Plot>) {
  was_saving = @is_saving
  @is_saving = Storage.set(:local, latest_key(slug), json.encode(planted))
  if was_saving and not @is_saving {
    toasts.show("Your hedges couldn’t be saved, so closing this tab will lose them.", kind: :error)
  }
}

// A tab that was frozen may have missed a newer island. That one then stands, and is shown.
pub fn keep_design(design: Design) {
  (last_seen, code) = (@design_code.value, design.code())
  @design_code.change(it => if it == last_seen { it = code })
}
