// The island that's being played, and the hedges that are on it.
import extra/undo
import widgets/toasts

import ../rules/forecast { Forecast }
import ../rules/garden { Garden, Ground }
import ../rules/island { Plot, World }
import ../rules/puzzle { Puzzle }
import ./days
import ./drawing
import ./mind
import ./saved
import ./travel
import ./workshop

// These are set by `begin` as soon as the address has been read. The workshop has no puzzle.
pub var puzzle: Puzzle? = none
pub var garden = Garden(Ground { population: 3 }, [])
pub var world: World = 1
var history = undo.History<Garden>.new()

pub live population = @garden.ground.population
pub live outcome = Forecast(@garden.island())
pub live wanted = @puzzle?.wanted else @outcome
pub live miss = @puzzle?.first_miss(@outcome)
pub live is_won = days.is_over and @puzzle is not none and @miss is none
pub live can_undo = @history.can_undo()
pub live can_redo = @history.can_redo()

// The proofs are about whatever values they're given, so every page test checks after each event
// that the hedges and eyes being judged belong to this puzzle.
tested claim if @puzzle is some(it) { @garden.ground == it.answer.ground and it.worlds.has(@world) }

task record_win {
  run while @is_won

  saved.record_win(travel.here, @garden.planted.size)
}

pub fn begin(take new_puzzle: Puzzle?, take first_garden: Garden, first_world: World) {
  @puzzle = new_puzzle
  @garden = first_garden
  @world = first_world
  @history.clear()
  drawing.cancel()
  mind.close()
  days.rewind()
}

pub fn show_world(next: World) {
  @world = next
  mind.wake()
}

pub fn replant(take next: Garden) {
  if next == @garden { return }
  @history.record(replace(edit @garden, next))
  after_change()
}

pub fn after_change() {
  days.rewind()
  if travel.here == :workshop {
    saved.keep_design(workshop.design)
  } else {
    saved.keep_draft(travel.here, @garden.planted)
  }
}

pub fn toggle(plot: Plot) {
  match @garden.growth(plot) {
    :rocks => toasts.show("Nothing grows on rocks.")
    :old_hedge => toasts.show("The old yews can’t be cut.")
    :bare | :hedge => {
      var next = @garden
      next.set(plot, not next.planted.has(plot))
      replant(next)
    }
  }
}

pub fn clear() { replant(Garden(@garden.ground, [])) }

pub fn step_back() {
  if @history.undo(edit @garden) { after_change() }
}

pub fn step_forward() {
  if @history.redo(edit @garden) { after_change() }
}
