// The island that's being played, and the hedges and crosses that are on it.
import extra/undo
import widgets/toasts

import ../rules/forecast { Forecast }
import ../rules/garden { Garden, Ground }
import ../rules/island { Plot, World }
import ../rules/puzzle { Puzzle }
import ../rules/sketch { Sketch }
import ../rules/stroke { Stroke }
import ./advice
import ./days
import ./drawing
import ./help
import ./kept_hedges
import ./mind
import ./own_island
import ./stars
import ./travel

// What Undo keeps of each step.
data Setup { garden: Garden, world: World }

// `begin` sets these as soon as the address has been read. The player's own island has no puzzle.
pub var puzzle: Puzzle? = none
pub var sketch = Sketch(Garden(Ground { population: 3 }, []))
pub var world: World = 1
var history = undo.History<Setup>.new()

pub live garden = @sketch.garden
live setup = Setup { garden: @garden, world: @world }
pub live population = @garden.ground.population
pub live outcome = Forecast(@garden.island())
pub live wanted = @puzzle?.wanted else @outcome
pub live miss = @puzzle?.first_miss(@outcome)
pub live is_won = days.is_over and @puzzle is not none and @miss is none
pub live is_won_in_par = @is_won and @puzzle is some(it) and @garden.planted.size <= it.par()
pub live can_undo = @history.can_undo()
pub live can_redo = @history.can_redo()

// The proofs are about whatever values they're given, so every page test checks after each event
// that the hedges and eyes being judged belong to this puzzle.
tested claim if @puzzle is some(it) { @garden.ground == it.answer.ground and it.worlds.has(@world) }

task record_win {
  run while @is_won

  help.sync_help_and_stars()
  stars.record_win(travel.here, @garden.planted.size, help.is_helped(travel.here))
}

pub fn begin(take new_puzzle: Puzzle?, take first_garden: Garden, first_world: World) {
  @puzzle = new_puzzle
  @sketch = Sketch(first_garden)
  @world = first_world
  @history.clear()
  advice.forget()
  drawing.cancel()
  drawing.set_pencil(false)
  mind.close()
  days.rewind()
}

pub fn show_world(next: World) {
  @world = next
  mind.wake()
}

// Every change that a player makes to the island goes through this, so that it can be undone.
pub fn change(take next_garden: Garden, next_world: World) {
  next = Setup { garden: next_garden, world: next_world }
  if next == @setup { return }
  @history.record(@setup)
  adopt(next)
}

pub fn replant(take next: Garden) { change(next, @world) }

fn adopt(take next: Setup) {
  if next.garden.ground != @garden.ground {
    drawing.cancel()
    mind.close()
  }

  @sketch = @sketch.with_garden(next.garden)
  advice.forget()

  // In a puzzle the eyes are just the rumor that's being looked at, which Undo leaves alone.
  if @puzzle is none { @world = next.world }
  days.rewind()
  if travel.here == :own_island {
    own_island.save()
  } else {
    kept_hedges.save(travel.here, @garden.planted)

    // This is another chance to save any help that the browser had no room for.
    help.sync_help_and_stars()
  }
}

pub fn toggle(plot: Plot) {
  match @garden.growth(plot) {
    :rocks => toasts.show("Nothing grows on rocks.")
    :yews => toasts.show("The old yews can’t be cut.")
    :bare if @sketch.crosses.has(plot) => toasts.show("You crossed that out.")
    :bare | :hedge => {
      var next = @garden
      next.set(plot, not next.planted.has(plot))
      replant(next)
    }
  }
}

pub fn clear() { replant(Garden(@garden.ground, [])) }

// A cross isn't a change, so these two leave Undo, the days, the gardener and the saves alone.
pub fn toggle_cross(plot: Plot) { @sketch.set_cross(plot, not @sketch.crosses.has(plot)) }
pub fn pencil_in(stroke: Stroke) { @sketch = stroke.penciled_on(@sketch) }

pub fn step_back() {
  var step = @setup
  if @history.undo(edit step) { adopt(step) }
}

pub fn step_forward() {
  var step = @setup
  if @history.redo(edit step) { adopt(step) }
}
