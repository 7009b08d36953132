import site
import widgets/toasts
import widgets/tooltips

import ./state/chimes { Belfry, WebAudio }
import ./state/days
import ./state/keys
import ./state/mind
import ./views/goal { GoalCard }
import ./views/notebook { Notebook }
import ./views/primer { Primer }
import ./views/stage { Stage }
import ./views/top_bar { TopBar }

// The page works from any folder of a static host.
const config = site.Config { base: "./" }

with Belfry = WebAudio {}

view Page() {
  <div
    class="game light"
    class.evening={days.is_evening}
    class.dreaming={mind.is_dreaming}
    on.keydown={keys.press(event)}
  >
    <TopBar/>
    <main>
      <GoalCard/>
      <Stage/>
      if mind.chosen is not none or mind.is_dreaming { <Notebook/> } else { <Primer/> }
    </main>
    <toasts.ToastList/>
    <tooltips.Tooltips/>
  </div>
}
