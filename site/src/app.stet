import widgets/toasts
import widgets/tooltips

import ./views/stage { Stage }

view Page() {
  <div class="game light">
    <main>
      <Stage/>
    </main>
    <toasts.ToastList/>
    <tooltips.Tooltips/>
  </div>
}
