// The passing of the days.
import ./chimes
import ./game
import ./mind

const evening_length = 1100ms
const empty_evening_length = 350ms

// The day that's being looked at.
pub var day = 1

// The last evening that the player has heard with these hedges. The chart shows no later bells.
pub var heard = 0

// An island's last bell comes within as many evenings as it has people. So the day after that
// stands for the rest of time.
pub live ever_after = game.population + 1

pub live is_evening = @day <= @heard
pub live is_over = @heard >= @ever_after

pub fn go_to(next: Int) {
  play.stop()
  reach(next)
}

// Goes back to the first morning, and forgets the bells.
pub fn rewind() {
  play.stop()
  mind.wake()
  @day = 1
  @heard = 0
}

pub action play() {
  skip if running

  mind.wake()
  for evening in 1..@ever_after {
    reach(evening)
    await sleep(if has_bells_from(evening) { evening_length } else { empty_evening_length })
  }

  reach(@ever_after)
}

fn has_bells_from(evening: Int) -> Bool {
  game.outcome.bells[game.world].any(bell => bell is some(due) and due >= evening)
}

fn reach(next: Int) {
  @day = next
  @heard = max(@heard, next)
  chimes.ring(game.outcome.ringers(mind.world, next))
}
