// The game's name, and the ways to other islands.
import icons { Icon }

import ../state/chimes
import ../state/travel
import ./atlas { Atlas }

pub view TopBar() {
  var shows_atlas = false

  task close_atlas {
    restart on travel.returns

    @shows_atlas = false
  }

  <header class="top-bar">
    <h1><img src="icon.svg" alt=""/>"Hedges and Blue Eyes"</h1>
    <nav aria-label="Islands">
      if travel.neighbor(-1) is some(place) {
        <a
          class="button icon on-sea"
          href={travel.link_to(place)}
          aria-label="Previous puzzle"
          data-tip="Previous puzzle"
        >
          <Icon name={icons.chevron_left}/>
        </a>
      }
      <button class="on-sea" aria-label="All islands" on.click={@shows_atlas = true}>
        <Icon name={icons.map}/><span class="wide-only">"All islands"</span>
      </button>
      if travel.neighbor(1) is some(place) {
        <a
          class="button icon on-sea"
          href={travel.link_to(place)}
          aria-label="Next puzzle"
          data-tip="Next puzzle"
        >
          <Icon name={icons.chevron_right}/>
        </a>
      }
    </nav>
    <button
      class="icon on-sea"
      aria-label="Mute the bells"
      data-tip="Mute the bells"
      aria-pressed={chimes.is_muted}
      on.click={chimes.toggle_mute()}
    >
      <Icon name={if chimes.is_muted { icons.volume_x } else { icons.volume_2 }}/>
    </button>
  </header>
  if @shows_atlas { <Atlas on.close={@shows_atlas = false}/> }
}
