// The pointer on the map, and whether it's the pencil.
import ../rules/hit { Target }
import ../rules/island { Plot }
import ../rules/layout { Point }
import ../rules/stroke { Stroke }
import ./game
import ./mind
import ./picking

var current: Stroke? = none

// A stroke follows the pointer that began it, and ignores any other finger.
var pointer_id = 0

// The plot that's lit: the one that a tap would be for, or that has the keyboard's focus.
pub var aim: Plot? = none

pub var is_pencil_on = false

// The hedges and crosses as they would be if the pointer were let go now.
pub live preview = match @current {
  none => game.sketch
  some(it) if @is_pencil_on => it.penciled_on(game.sketch)
  some(it) => it.applied_to(game.sketch)
}

pub live trail: List<Point> = @current?.trail else []

// Chromium sends an assistive tool's press from the window's corner, where the map never is.
fn is_from_nowhere(event: PointerEvent) -> Bool { event.client_x == 0.0 and event.client_y == 0.0 }

// A click that no pointer made is a screen reader's. Any other has already acted, as it was let go.
pub fn click(event: PointerEvent, target: Target) {
  if event.click_count == 0 or is_from_nowhere(event) { tap(target) }
}

pub fn press(event: PointerEvent) {
  if event.button != 0 or is_from_nowhere(event) { return }
  if @current is not none and event.id != @pointer_id { return }
  @pointer_id = event.id
  hit = picking.hit_of(event)
  @current = Stroke(game.garden.ground, hit)
  picking.focus(hit.tap_target())
  aim_at(hit.tap_plot)
}

pub fn move(event: PointerEvent) {
  if edit @current is some(it) {
    if event.id == @pointer_id { it.extend(picking.point_of(event)) }
  } else {
    aim_at(picking.hit_of(event).tap_plot)
  }
}

pub fn release(event: PointerEvent) {
  if event.id != @pointer_id { return }
  finished = @current.take() else return
  if not finished.is_tap() {
    if @is_pencil_on {
      game.pencil_in(finished)
    } else {
      game.replant(finished.applied_to(game.sketch).garden)
    }

    aim_at(none)
  } else if finished.start.tap_target() is some(target) {
    tap(target)
  }
}

// A key or a screen reader's click counts as a tap too.
pub fn tap(target: Target) {
  match target {
    :plot(plot) if @is_pencil_on => game.toggle_cross(plot)
    :plot(plot) => game.toggle(plot)
    :islander(who) => mind.choose(who)
  }
}

pub fn set_pencil(is_on: Bool) { @is_pencil_on = is_on }

pub fn cancel() {
  @current = none
  @aim = none
}

pub fn aim_at(plot: Plot?) { @aim = plot }
