// The player's own island, which has no target, and whose people they choose.
import storage
import widgets/toasts

import ../rules/design { Design }
import ../rules/island { Islander, Population }
import ./game
import ./travel

const first_design = Design { population: 6, world: 0b010101, hedges: [] }

live saved_code = storage.slot("design", first_design.code())
live saved_design = Design.from_code(@saved_code.value) else first_design

pub live design = Design {
  population: game.population,
  world: game.world,
  hedges: game.garden.planted,
}

// A change saves the whole island, so a tab that showed an older one would erase newer work.
tested claim if travel.here == :own_island { @design.code() == @saved_design.code() }

pub fn open() {
  game.begin(none, @saved_design.garden(), @saved_design.world)
}

// A tab that was frozen may have missed a newer island. That one then stands, and is shown.
pub fn save() {
  (last_seen, code) = (@saved_code.value, @design.code())
  @saved_code.change(it => if it == last_seen { it = code })
}

// Opening it afresh also forgets the steps to undo, which would take back the other tab's work.
task follow_other_tabs {
  restart on @saved_design

  if travel.here == :own_island and @saved_design.code() != @design.code() { open() }
}

fn change_to(next: Design) { game.change(next.garden(), next.world) }

pub fn resize(population: Population) { change_to(@design.resized(population)) }

pub fn change_eyes(who: Islander) {
  next = @design.with_eyes_changed(who) else {
    toasts.show("At least one islander must have blue eyes.")
    return
  }

  change_to(next)
}
