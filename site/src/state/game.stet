// The island that's being played, and the hedges that are on it.
import extra/undo
import widgets/toasts

import ../rules/almanac { levels }
import ../rules/forecast { Forecast }
import ../rules/garden { Garden }
import ../rules/island { Plot, World }
import ../rules/puzzle { Puzzle }
import ./days
import ./drawing
import ./mind
import ./saved
import ./travel

pub var puzzle = levels[0].puzzle()
pub var garden = Garden(@puzzle.answer.ground, [])
pub var world: World = @puzzle.worlds[0]
var history = undo.History<Garden>.new()

pub live population = @garden.ground.population
pub live outcome = Forecast(@garden.island())
pub live miss = @puzzle.first_miss(@outcome)
pub live is_won = days.is_over and @miss is none
pub live can_undo = @history.can_undo()
pub live can_redo = @history.can_redo()

task record_win {
  run while @is_won

  saved.record_win(travel.here, @garden.planted.size)
}

pub fn begin(take next: Puzzle, planted: [Plot]) {
  @garden = Garden(next.answer.ground, planted)
  @world = next.worlds[0]
  @puzzle = next
  @history.clear()
  drawing.cancel()
  mind.close()
  days.rewind()
}

pub fn show_world(next: World) {
  @world = next
  mind.wake()
}

pub fn replant(take next: Garden) {
  if next == @garden { return }
  @history.record(replace(edit @garden, next))
  after_change()
}

fn after_change() {
  days.rewind()
  saved.keep_draft(travel.here, @garden.planted)
}

pub fn toggle(plot: Plot) {
  match @garden.growth(plot) {
    :rocks => toasts.show("Nothing grows on rocks.")
    :old_hedge => toasts.show("The old yews can’t be cut.")
    :bare | :hedge => {
      var next = @garden
      next.set(plot, not next.planted.has(plot))
      replant(next)
    }
  }
}

pub fn clear() { replant(Garden(@garden.ground, [])) }

pub fn step_back() {
  if @history.undo(edit @garden) { after_change() }
}

pub fn step_forward() {
  if @history.redo(edit @garden) { after_change() }
}
