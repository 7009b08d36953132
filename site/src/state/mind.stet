// Whose thoughts are being read, and which of their possibilities the player has stepped into.
import ../rules/beliefs { Beliefs, RuledOut, beliefs_of }
import ../rules/island { Islander, World }
import ../rules/puzzle { Miss }
import ./days
import ./game

pub data Daydream { dreamer: Islander, world: World, day: Int }

pub var chosen: Islander? = none

// Each is imagined by someone inside the one before it.
pub var daydreams: List<Daydream> = []

// The world that the map and the notebook show. The chart keeps to the real one.
pub live world: World = @daydreams.last()?.world else game.world
pub live is_dreaming = not @daydreams.is_empty()

pub live beliefs: Beliefs? = @chosen.map(who => beliefs_of(game.outcome, @world, who, days.day))

// Choosing the same islander again closes their notebook.
pub fn choose(who: Islander) {
  @chosen = if @chosen == who { none } else { some(who) }
}

// Opens the beliefs of someone whose bell was wrong, on the day when it first went wrong.
pub fn question(miss: Miss) {
  game.show_world(miss.world)
  @chosen = miss.who
  days.go_to(min(miss.wanted else days.ever_after, miss.heard else days.ever_after))
}

pub fn imagine(possibility: World) {
  dreamer = @chosen.take() else return
  @daydreams.push(Daydream { dreamer, world: possibility, day: days.day })
}

// Goes to the evening when a possibility went wrong, and to the person whose bell gave it away.
pub fn investigate(gone: RuledOut) {
  imagine(gone.world)
  @chosen = gone.clue.ringer
  days.go_to(gone.clue.evening)
}

pub fn step_out() {
  left = @daydreams.pop() else return
  @chosen = left.dreamer
  if days.day != left.day { days.go_to(left.day) }
}

pub fn wake() { @daydreams.clear() }

pub fn close() {
  wake()
  @chosen = none
}
