// The controls for making an island, and for sending it to a friend as a puzzle.
import browser
import icons { Icon }
import widgets/toasts

import ../rules/cast { name_of }
import ../rules/island { eye_color }
import ../state/game
import ../state/own_island
import ../state/travel

pub view Casting() {
  <div class="setting" role="group" aria-label="Islanders">
    <span>"Islanders"</span>
    <div class="choices">
      for population in 2..=6 {
        <button
          class="small size"
          aria-label="{population} islanders"
          aria-pressed={population == game.population}
          on.click={own_island.resize(population)}
        >
          "{population}"
        </button>
      }
    </div>
  </div>
  <div class="setting" role="group" aria-label="Eyes">
    <span>"Eyes"</span>
    <div class="choices">
      for who in 0..game.population {
        color = eye_color(game.world, who)
        <button
          class="small eyes-{color.name}"
          aria-label="Blue eyes for {name_of(who)}"
          aria-pressed={color == :blue}
          on.click={own_island.change_eyes(who)}
        >
          {name_of(who)}
        </button>
      }
    </div>
  </div>
}

pub view Sharing() {
  live link = travel.link_to(:gift(own_island.design))

  action copy_link() {
    skip if running

    if await Clipboard.write("{window.location.origin}{window.location.pathname}{@link}") {
      toasts.show("Link copied. It shows the bells, but not your hedges.", kind: :success)
    } else {
      toasts.show(
        "This browser wouldn’t copy it. Choose “Try it”, and copy that address.",
        kind: :error,
      )
    }
  }

  if not own_island.design.needs_planting() {
    <p class="muted">
      "Once your hedges change the bells, you can send this island to a friend as a puzzle."
    </p>
  } else {
    <div class="choices">
      <button on.click={copy_link()}><Icon name={icons.link}/>"Copy as a puzzle"</button>
      <a class="button" href={@link}>"Try it"</a>
    </div>
  }
}
