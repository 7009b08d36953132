// The map, with the tools and the caption that go round it.
import icons { Icon }

import ../rules/cast { name_of }
import ../rules/island { Plot }
import ../state/days
import ../state/drawing
import ../state/game
import ../state/keys
import ../state/mind
import ./map { IslandMap }

fn describe_plot(plot: Plot) -> Text {
  (viewer, hidden) = (name_of(plot.viewer), name_of(plot.hidden))
  match game.garden.growth(plot) {
    :bare if game.sketch.crosses.has(plot) => "You’ve ruled out hiding {hidden} from {viewer}."
    :bare => "A hedge here would hide {hidden} from {viewer}."
    :hedge => "This hedge hides {hidden} from {viewer}."
    :yews => "These old yews hide {hidden} from {viewer}, and can’t be cut."
    :rocks => "Nothing grows here, so {viewer} will always see {hidden}."
  }
}

pub view Stage() {
  <section class="stage" aria-label="Map">
    <div class="frame">
      <IslandMap/>
      <Sky/>
      <Tools/>
    </div>
    // The pencil leaves a plot unchecked, so a screen reader learns what it did from the caption.
    <p class="caption" aria-live={if drawing.is_pencil_on { "polite" } else { "off" }}>
      if drawing.aim is some(plot) {
        {describe_plot(plot)}
      } else if mind.daydreams.last() is some(daydream) {
        "You’re inside {name_of(daydream.dreamer)}’s imagination."
      } else if mind.chosen is some(who) {
        "This is the island as {name_of(who)} knows it."
      } else if drawing.is_pencil_on {
        "The pencil is on. Cross out the plots that you’ve ruled out."
      } else {
        "Draw across the soil in front of someone to block their view."
      }
    </p>
  </section>
}

view Sky() {
  <p class="sky">
    <Icon name={if days.is_evening { icons.moon_star } else { icons.sun }}/>
    if not days.is_evening {
      "Day 1"
    } else if days.day == days.ever_after {
      "Ever after"
    } else {
      "Evening {days.day}"
    }
  </p>
}

view Tools() {
  <div class="tools">
    <button
      class="icon on-sea"
      aria-label="Undo"
      data-tip="Undo"
      disabled={not game.can_undo}
      on.click={game.step_back()}
    >
      <Icon name={icons.undo_2}/>
    </button>
    <button
      class="icon on-sea"
      aria-label="Redo"
      data-tip="Redo"
      disabled={not game.can_redo}
      on.click={game.step_forward()}
    >
      <Icon name={icons.redo_2}/>
    </button>
    <button
      class="icon on-sea"
      aria-label="Cut all hedges"
      data-tip="Cut all hedges"
      disabled={game.garden.planted.is_empty()}
      on.click={game.clear()}
    >
      <Icon name={icons.scissors}/>
    </button>
    if game.puzzle is not none { <PencilSwitch/> }
  </div>
}

view PencilSwitch() {
  <button
    class="icon on-sea pencil"
    role="switch"
    aria-label="Pencil"
    data-tip="Pencil"
    aria-checked={drawing.is_pencil_on}
    on.click={drawing.set_pencil(not drawing.is_pencil_on)}
    on.keydown={keys.press_button_once(event)}
  >
    <Icon name={icons.pencil}/>
  </button>
}
