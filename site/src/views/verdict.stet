// How an attempt went, once all its days have passed.
import icons { Icon }

import ../rules/cast { name_of }
import ../rules/puzzle { Miss, Puzzle }
import ../rules/voyage { Weather }
import ../rules/words { describe_miss }
import ../state/game
import ../state/help
import ../state/mind
import ../state/travel

pub view Verdict(puzzle: Puzzle) {
  if game.miss is some(miss) {
    <Missed puzzle={puzzle} miss={miss}/>
  } else {
    <Solved puzzle={puzzle}/>
  }
}

view Missed(puzzle: Puzzle, miss: Miss) {
  <div class="verdict missed">
    <h3>"Not quite"</h3>
    <p>
      if puzzle.worlds.size > 1 { "In rumor {puzzle.rumor_number(miss.world)}, " }
      {describe_miss(miss)}
    </p>
    <button on.click={mind.question(miss)}>"Ask {name_of(miss.who)} why"</button>
  </div>
}

view Solved(puzzle: Puzzle) {
  live is_helped = help.is_helped(travel.here)
  live par = puzzle.par().with_noun("hedge", "hedges")

  <div class="verdict solved" class.helped={@is_helped}>
    <h3>
      "Right on schedule!"
      if game.is_won_in_par {
        <Icon name={if @is_helped { icons.sprout } else { icons.star }}/>
      }
    </h3>
    if not game.is_won_in_par {
      <p>
        if @is_helped { "Par is {@par}." } else { "For a star, do it with {@par}." }
      </p>
    } else {
      if @is_helped { <p>"In par, with the gardener’s help."</p> }
      if travel.here.as_level() is some(level) and not level.lesson.is_empty() {
        <p>{level.lesson}</p>
      }
    }
    if travel.neighbor(1) is some(next) {
      <a class="button primary" href={travel.link_to(next)}>
        "Sail on"<Icon name={icons.sailboat}/>
      </a>
    } else {
      weather = if travel.here is :voyage(same, _) { same } else { Weather.choppy }
      <button class="primary" on.click={travel.set_sail(weather)}>
        "Find an uncharted island"<Icon name={icons.sailboat}/>
      </button>
    }
  </div>
}
