// What the gardener has said about the hedges as they are now.
import ../rules/gardener { Advice, Step, advise }
import ../rules/island { Islander }
import ./game
import ./saved
import ./travel

// This is worked out at the first press, so that an island opens no slower.
pub var current: Advice? = none

var answers_given = 0

// The second answer names someone, and the third gives the step.
pub live viewer: Islander? = if @answers_given >= 2 { @current?.step?.plot.viewer } else { none }
pub live step: Step? = if @answers_given >= 3 { @current?.step } else { none }

pub live can_ask = @current is none or (@current?.step is not none and @answers_given < 3)
pub live is_star_at_stake = @answers_given == 2 and saved.would_help_cost_star(travel.here)

pub fn ask() {
  puzzle = game.puzzle else return
  if not @can_ask { return }
  if @current is none { @current = advise(puzzle, game.garden) }
  @answers_given += 1
  saved.catch_up()
  if @step is not none { saved.keep_help(travel.here) }
}

pub fn follow() {
  if @step is some(it) { game.toggle(it.plot) }
}

pub fn forget() {
  @current = none
  @answers_given = 0
}
