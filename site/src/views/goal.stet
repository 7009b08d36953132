// The card that says what's wanted, lets the days pass, and says how it went.
import icons { Icon }

import ../rules/puzzle { Puzzle }
import ../state/days
import ../state/game
import ../state/travel
import ./chart { BellChart }
import ./gardener { Gardener }
import ./own_island { Casting, Sharing }
import ./rumors { Rumors }
import ./verdict { Verdict }

pub view GoalCard() {
  live signpost = travel.here.signpost()

  <section class="paper goal" aria-label="Goal">
    <header>
      <p class="region">{@signpost.region}</p>
      <h2>{@signpost.title}</h2>
      // The verdict takes the brief's place, where it's in view on any screen.
      <div role="status">
        if days.is_over and game.puzzle is some(puzzle) {
          <Verdict puzzle={puzzle}/>
        } else {
          <p>{@signpost.brief}</p>
        }
      </div>
    </header>
    if game.puzzle is some(puzzle) {
      <Challenge puzzle={puzzle}/>
    } else {
      <Casting/>
      <BellChart/>
      <Controls/>
      <Sharing/>
    }
  </section>
}

view Challenge(puzzle: Puzzle) {
  if puzzle.worlds.size > 1 { <Rumors puzzle={puzzle}><BellChart/></Rumors> } else { <BellChart/> }
  <Controls/>
  if travel.here.as_level() is some(level) and not game.is_won {
    <details key={(level.title, travel.returns)}>
      <summary>"Need a hint?"</summary><p>{level.hint}</p>
    </details>
  }
}

view Controls() {
  <div class="controls">
    <p class="tally">
      <strong>{game.garden.planted.size.with_noun("hedge", "hedges")}</strong>
      if game.puzzle is some(puzzle) { <small>"Par {puzzle.par()}"</small> }
    </p>
    <PlayButton/>
    if game.puzzle is some(puzzle) { <Gardener puzzle={puzzle}/> }
  </div>
}

view PlayButton() {
  <button
    class="play"
    class.primary={not days.is_over}
    on.click={if days.play.running { days.go_to(days.ever_after) } else { days.play() }}
  >
    if days.play.running {
      <Icon name={icons.fast_forward}/>"Skip to the end"
    } else {
      <Icon name={icons.sunset}/>"Let the days pass"
    }
  </button>
}
