// The card that says what's wanted, lets the days pass, and says how it went.
import icons { Icon }

import ../rules/almanac { levels }
import ../rules/words { describe_miss }
import ../state/days
import ../state/game
import ./chart { BellChart }

pub view GoalCard() {
  <section class="paper goal" aria-label="Goal">
    <header>
      <h2>{levels[0].title}</h2>
      <p>{levels[0].brief}</p>
    </header>
    <BellChart/>
    <div class="controls">
      <p class="tally">
        <strong>{game.garden.planted.size.with_noun("hedge", "hedges")}</strong>
        <small>"Par {game.puzzle.par()}"</small>
      </p>
      <PlayButton/>
    </div>
    <div class="outcome" role="status">
      if days.is_over { <Verdict/> }
    </div>
  </section>
}

view PlayButton() {
  <button
    class="play"
    class.primary={not days.is_over}
    on.click={if days.play.running { days.go_to(days.ever_after) } else { days.play() }}
  >
    if days.play.running {
      <Icon name={icons.fast_forward}/>"Skip to the end"
    } else {
      <Icon name={icons.sunset}/>"Let the days pass"
    }
  </button>
}

view Verdict() {
  if game.puzzle.first_miss(game.outcome) is some(miss) {
    <div class="verdict missed"><h3>"Not quite"</h3><p>{describe_miss(miss)}</p></div>
  } else {
    <div class="verdict solved"><h3>"Right on schedule!"</h3></div>
  }
}
