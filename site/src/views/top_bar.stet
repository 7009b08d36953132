// The game's name, and the ways to other islands.
import icons { Icon }

import ../state/travel

pub view TopBar() {
  <header class="top-bar">
    <h1><img src="icon.svg" alt=""/>"Hedges and Blue Eyes"</h1>
    <nav aria-label="Islands">
      if travel.neighbor(-1) is some(place) {
        <a class="button icon on-sea" href={travel.link_to(place)} aria-label="Previous puzzle" data-tip="Previous puzzle"><Icon name={icons.chevron_left}/></a>
      }
      if travel.neighbor(1) is some(place) {
        <a class="button icon on-sea" href={travel.link_to(place)} aria-label="Next puzzle" data-tip="Next puzzle"><Icon name={icons.chevron_right}/></a>
      }
    </nav>
  </header>
}
