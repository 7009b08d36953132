// The player's own island, which has no target, and whose people they choose.
import widgets/toasts

import ../rules/design { Design }
import ../rules/island { Islander, Population }
import ./game
import ./saved
import ./travel

pub live design = Design {
  population: game.population,
  world: game.world,
  hedges: game.garden.planted,
}

// A change saves the whole island, so a tab that showed an older one would erase newer work.
tested claim if travel.here == :workshop { @design.code() == saved.own_design.code() }

pub fn open() {
  game.begin(none, saved.own_design.garden(), saved.own_design.world)
}

// Opening it afresh also forgets the steps to undo, which would take back the other tab's work.
task follow_other_tabs {
  restart on saved.own_design

  if travel.here == :workshop and saved.own_design.code() != @design.code() { open() }
}

fn change_to(next: Design) { game.change(next.garden(), next.world) }

pub fn resize(population: Population) { change_to(@design.resized(population)) }

pub fn change_eyes(who: Islander) {
  next = @design.with_eyes_changed(who) else {
    toasts.show("At least one islander must have blue eyes.")
    return
  }

  change_to(next)
}
