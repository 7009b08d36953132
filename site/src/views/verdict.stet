// How an attempt went, once all its days have passed.
import icons { Icon }

import ../rules/cast { name_of }
import ../rules/puzzle { Miss, Puzzle }
import ../rules/voyage { Weather }
import ../rules/words { describe_miss }
import ../state/game
import ../state/mind
import ../state/travel

pub view Verdict(puzzle: Puzzle) {
  if game.miss is some(miss) {
    <Missed puzzle={puzzle} miss={miss}/>
  } else {
    <Solved puzzle={puzzle}/>
  }
}

view Missed(puzzle: Puzzle, miss: Miss) {
  <div class="verdict missed">
    <h3>"Not quite"</h3>
    <p>
      if puzzle.worlds.size > 1 { "In rumor {puzzle.rumor_number(miss.world)}, " }
      {describe_miss(miss)}
    </p>
    <button on.click={mind.question(miss)}>"Ask {name_of(miss.who)} why"</button>
  </div>
}

view Solved(puzzle: Puzzle) {
  <div class="verdict solved">
    <h3>
      "Right on schedule!" if game.is_won_in_par { <Icon name={icons.star}/> }
    </h3>
    if not game.is_won_in_par {
      <p>"For a star, do it with {puzzle.par().with_noun("hedge", "hedges")}."</p>
    } else if travel.here.as_level() is some(level) and not level.lesson.is_empty() {
      <p>{level.lesson}</p>
    }
    if travel.neighbor(1) is some(next) {
      <a class="button primary" href={travel.link_to(next)}>
        "Sail on"<Icon name={icons.sailboat}/>
      </a>
    } else {
      weather = if travel.here is :voyage(same, _) { same } else { Weather.choppy }
      <button class="primary" on.click={travel.set_sail(weather)}>
        "Find an uncharted island"<Icon name={icons.sailboat}/>
      </button>
    }
  </div>
}
