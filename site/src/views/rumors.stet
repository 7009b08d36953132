// The tabs of a puzzle that has several worlds. Each shows its whole target, so that they can be
// compared at a glance.
import icons { Icon }
import widgets/tabs

import ../rules/island { World }
import ../rules/puzzle { Puzzle }
import ../rules/words { describe_world }
import ../state/days
import ../state/game
import ./eyes { EyeRow }

pub view Rumors(puzzle: Puzzle, children: view()) {
  <div class="rumors">
    <tabs.Tabs
      id="rumors"
      aria-label="Rumors"
      items={puzzle.worlds}
      selected={game.world}
      on.select={game.show_world(value)}
    >
      view label(world) { <Rumor puzzle={puzzle} world={world}/> }
    </tabs.Tabs>
    <tabs.Panel id="rumors">children()</tabs.Panel>
  </div>
}

view Rumor(puzzle: Puzzle, world: World) {
  live is_right = game.outcome.bells[world] == puzzle.wanted.bells[world]

  <span
    class="title"
    class.right={days.is_over and @is_right}
    class.wrong={days.is_over and not @is_right}
  >
    "Rumor {puzzle.rumor_number(world)}"
    if days.is_over {
      <Icon name={if @is_right { icons.check } else { icons.x }}/>
    }
  </span>
  <span class="sr-only">{describe_world(game.population, world)}</span>
  <EyeRow population={game.population} world={world}/>
  <span class="evenings" aria-hidden="true">
    for who, bell in puzzle.wanted.bells[world] key who {
      <span>
        if bell is some(evening) { "{evening}" } else { "–" }
      </span>
    }
  </span>
}
