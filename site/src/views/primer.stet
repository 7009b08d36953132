// The rules, which fill the notebook's place while it's closed.
import icons { Icon }
import widgets/shortcuts

import ../state/keys

pub view Primer() {
  <aside class="primer" aria-label="Rules">
    <h2>"The law of the island"</h2>
    <ul>
      <li>
        <Icon name={icons.eye}/>
        <p>
          "Everyone’s eyes are blue or brown. Nobody can see their own, but all know that "
          <strong>"at least one of them has blue eyes."</strong>
        </p>
      </li>
      <li>
        <Icon name={icons.bell}/>
        <p>
          "They’re perfect logicians. Each "
          <strong>"rings a bell on the first evening they’re sure"</strong>
          " of their own color, all at the same moment."
        </p>
      </li>
      <li>
        <Icon name={icons.shrub}/>
        <p>
          <strong>"A hedge works one way."</strong>
          " It blocks the view of the islander right behind it, who can still be seen."
        </p>
      </li>
      <li>
        <Icon name={icons.ear}/>
        <p>
          "Everyone knows where the hedges are, and hears whose bell rings. "
          <strong>"Silence is news too."</strong>
        </p>
      </li>
      <li>
        <Icon name={icons.pointer}/>
        <p>
          <strong>"Tap an islander"</strong>
          " to see the possibilities that they still believe in on each day."
        </p>
      </li>
    </ul>
    <details class="wide-only">
      <summary>"Keyboard"</summary><shortcuts.Sheet commands={keys.commands}/>
    </details>
  </aside>
}
