// The button that asks the gardener, and the answers so far.
import icons { Icon }

import ../rules/cast { name_of }
import ../rules/puzzle { Puzzle }
import ../rules/words { describe_changes, describe_step }
import ../state/advice
import ../state/game
import ../state/keys
import ../state/mind
import ./notebook

pub view Gardener(puzzle: Puzzle) {
  // This takes the focus if its button goes.
  <div
    id="gardener"
    role="group"
    aria-label="The gardener"
    tabindex="-1"
    on.keydown={keys.press_button_once(event)}
  >
    if not game.is_won_in_par { <AskButton/> }
    <div class="answers" aria-live="polite">
      if advice.current is some(current) { <p class="answer">{describe_changes(current)}</p> }
      if advice.viewer is some(who) {
        <p class="answer" id="gardener-viewer">"Look at what {name_of(who)} can see."</p>
      }
      if advice.step is some(step) {
        <div class="step">
          <p class="answer" id="gardener-step">
            {describe_step(puzzle, step)}
            if advice.is_step_crossed_out { " You’ll have to rub out your cross first." }
          </p>
          <button
            class="primary"
            aria-describedby="gardener-step"
            on.click={
              advice.follow()
              if advice.step is none { Window.focus("ask") }
            }
          >
            if advice.is_step_crossed_out { "Rub it out" } else { "Do it" }
          </button>
        </div>
      }
    </div>
  </div>
}

view AskButton() {
  fn ask() {
    advice.ask()
    if notebook.covers_goal() { mind.close() }

    // On a phone, the map and the answers are brought into view together.
    if advice.viewer is not none { Window.scroll_into_view("map") }
    Window.scroll_into_view("gardener")
  }

  // It isn't `disabled`, which would drop the keyboard's focus. The warning is read out as it
  // appears.
  <button id="ask" aria-disabled={not advice.can_ask} aria-live="polite" on.click={ask()}>
    <Icon name={icons.shovel}/>"Ask the gardener"
    if advice.is_star_at_stake { " " <strong>"(costs the star)"</strong> }
  </button>
}
