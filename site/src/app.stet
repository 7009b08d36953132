import widgets/toasts
import widgets/tooltips

import ./state/days
import ./views/goal { GoalCard }
import ./views/stage { Stage }

view Page() {
  <div class="game light" class.evening={days.is_evening}>
    <main>
      <GoalCard/>
      <Stage/>
    </main>
    <toasts.ToastList/>
    <tooltips.Tooltips/>
  </div>
}
