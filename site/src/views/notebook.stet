// The card that shows what one islander still believes in, day by day.
import browser
import icons { Icon }
import widgets/tabs

import ../rules/beliefs { Beliefs, RuledOut }
import ../rules/cast { name_of }
import ../rules/island { Color, Islander, World }
import ../rules/words
import ../state/days
import ../state/game
import ../state/mind
import ./eyes { EyeRow }

pub view Notebook() {
  <aside
    class="paper notebook"
    class.dreaming={mind.is_dreaming}
    aria-label="Beliefs"
    tabindex="-1"
  >
    <header>
      <h2>
        if mind.chosen is some(who) {
          "What {name_of(who)} {if mind.is_dreaming { "would believe" } else { "believes" }}"
        } else {
          "Just suppose"
        }
      </h2>
      <button class="icon ghost" aria-label="Close beliefs" on.click={mind.close()}>
        <Icon name={icons.x}/>
      </button>
    </header>
    if mind.is_dreaming { <Daydreams/> }
    if mind.chosen is some(who) and mind.beliefs is some(beliefs) {
      <DayTabs/>
      <tabs.Panel id="days"><Thoughts who={who} beliefs={beliefs}/></tabs.Panel>
    } else {
      <p>"The map now shows this possibility. Tap someone to see what they would believe in it."</p>
    }
  </aside>
}

// Whether the window is so narrow that breakpoints.css has laid the open notebook over the goal.
pub fn covers_goal() -> Bool {
  notebook = document.query_selector(".notebook") else return false
  window.get_computed_style(notebook).get_property_value("position") == "fixed"
}

view Daydreams() {
  <div class="daydreams">
    <ol>
      for depth, daydream in mind.daydreams key depth {
        <li>
          "{name_of(daydream.dreamer)} supposes that {words.describe_world(game.population, daydream.world)}…"
        </li>
      }
    </ol>
    <button class="small" on.click={mind.step_out()}>
      <Icon name={icons.corner_up_left}/>"Step out"
    </button>
  </div>
}

view DayTabs() {
  <div class="days">
    <span aria-hidden="true">"Day"</span>
    <tabs.Tabs
      id="days"
      aria-label="Day"
      items={List.filled_by(days.ever_after, i => i + 1)}
      selected={days.day}
      on.select={days.go_to(value)}
    >
      view label(day) {
        if day == days.ever_after { "Later" } else { "{day}" }
      }
    </tabs.Tabs>
  </div>
}

view Thoughts(who: Islander, beliefs: Beliefs) {
  <div class="thoughts">
    <p class="musing">
      "{words.describe_sight(game.outcome.island, who)} "
      <strong>{words.describe_certainty(game.outcome, mind.world, who, days.day)}</strong>
    </p>
    <div class="sides">
      for color in Color.all {
        <Possibilities color={color} worlds={beliefs.with_eyes(who, color)}/>
      }
    </div>
    if not beliefs.ruled_out.is_empty() { <Discards ruled_out={beliefs.ruled_out}/> }
    <small class="muted">"Tap a possibility to step inside it."</small>
  </div>
}

view Possibilities(color: Color, worlds: [World]) {
  <section class="if-{color.name}">
    <h4>"Mine are {color.name} " <span class="count">"{worlds.size}"</span></h4>
    if worlds.is_empty() { <p class="none">"Impossible"</p> }
    for world in worlds {
      is_true = world == game.world
      <button
        class="plain possibility"
        class.truth={is_true}
        aria-label="Suppose that {words.describe_world(game.population, world)}"
        on.click={mind.imagine(world)}
      >
        <EyeRow population={game.population} world={world}/>
        if is_true { <small>"the truth"</small> }
      </button>
    }
  </section>
}

view Discards(ruled_out: [RuledOut]) {
  <section>
    <h4>"Ruled out by the bells " <span class="count">"{ruled_out.size}"</span></h4>
    for gone in ruled_out.sorted_by(it => -it.clue.evening) {
      <button class="plain discard" on.click={mind.investigate(gone)}>
        <EyeRow population={game.population} world={gone.world}/>
        <span class="sr-only">"If {words.describe_world(game.population, gone.world)}: "</span>
        <small>{words.describe_clue(gone.clue)}</small>
      </button>
    }
  </section>
}
