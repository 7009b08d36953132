// What the gardener has said about the hedges as they are now.
import ../rules/gardener { Advice, Step, advise }
import ../rules/island { Islander, Plot }
import ../rules/puzzle { Puzzle }
import ./game
import ./help
import ./travel

// This is worked out at the first press, so that an island opens no slower.
pub var current: Advice? = none

var answers_given = 0

// The crosses that there were when the advice was last worked out.
var crosses_seen: List<Plot> = []

// The second answer names someone, and the third gives the step.
pub live viewer: Islander? = if @answers_given >= 2 { @current?.step?.plot.viewer } else { none }
pub live step: Step? = if @answers_given >= 3 { @current?.step } else { none }

pub live is_step_crossed_out = @step is some(it) and game.sketch.crosses.has(it.plot)
pub live can_ask = @current is none or (@current?.step is not none and @answers_given < 3)
pub live is_star_at_stake = @answers_given == 2 and help.would_cost_star(travel.here)

pub fn ask() {
  puzzle = game.puzzle else return
  if not @can_ask { return }
  if @current is none or @crosses_seen != game.sketch.crosses { think(puzzle) }
  @answers_given += 1
  help.sync_help_and_stars()
  if @step is not none { help.record(travel.here) }
}

// Crosses can come and go between presses. They never alter the first answer, and the third has to
// keep to whoever the second named.
fn think(puzzle: Puzzle) {
  @crosses_seen = game.sketch.crosses
  fresh = advise(puzzle, game.garden, @crosses_seen)
  if @viewer is none or @viewer == fresh.step?.plot.viewer { @current = fresh }
}

// Nothing is planted on a cross, so rubbing it out takes a press of its own.
pub fn follow() {
  next = @step else return
  if @is_step_crossed_out { game.toggle_cross(next.plot) } else { game.toggle(next.plot) }
}

pub fn forget() {
  @current = none
  @answers_given = 0
}
