// The pointer on the map, and whether it's the pencil.
import ../rules/island { Plot }
import ../rules/layout { Point, islander_at, map_size }
import ../rules/stroke { Stroke }
import ./game
import ./mind
import ./picking

var current: Stroke? = none

// A stroke follows the pointer that began it, and ignores any other finger.
var pointer_id = 0

// The plot that the pointer is over, or that has the keyboard's focus.
pub var aim: Plot? = none

pub var is_pencil_on = false

// The hedges and crosses as they would be if the pointer were let go now.
pub live preview = match @current {
  none => game.sketch
  some(it) if @is_pencil_on => it.penciled_on(game.sketch)
  some(it) => it.applied_to(game.sketch)
}

pub live trail: List<Point> = @current?.trail else []

fn point_of(event: PointerEvent) -> Point {
  Point {
    x: (event.x / event.width - 0.5) * map_size,
    y: (event.y / event.height - 0.5) * map_size,
  }
}

// Chromium sends an assistive tool's press from the window's corner, where the map never is.
fn is_from_nowhere(event: PointerEvent) -> Bool { event.client_x == 0.0 and event.client_y == 0.0 }

// Whether no pointer made this click. One that did has already acted, as it was let go.
pub fn is_activation(click: PointerEvent) -> Bool {
  click.click_count == 0 or is_from_nowhere(click)
}

pub fn press(event: PointerEvent) {
  if event.button != 0 or is_from_nowhere(event) { return }
  if @current is not none and event.id != @pointer_id { return }
  @pointer_id = event.id
  point = point_of(event)
  plot = picking.plot_under(event, point)
  @current = Stroke(game.garden.ground, point, plot)
  picking.focus(plot, islander_at(game.population, point))
  aim_at(plot)
}

pub fn move(event: PointerEvent) {
  if edit @current is some(it) {
    if event.id == @pointer_id { it.extend(point_of(event)) }
  } else {
    aim_at(picking.plot_under(event, point_of(event)))
  }
}

pub fn release(event: PointerEvent) {
  if event.id != @pointer_id { return }
  finished = @current.take() else return
  if not finished.is_tap() {
    if @is_pencil_on {
      game.pencil_in(finished)
    } else {
      game.replant(finished.applied_to(game.sketch).garden)
    }

    aim_at(none)
  } else if finished.tapped_plot() is some(plot) {
    tap(plot)
  } else if finished.owner is some(who) {
    mind.choose(who)
  }
}

// A key or a screen reader's click on a plot counts as a tap too.
pub fn tap(plot: Plot) {
  if @is_pencil_on { game.toggle_cross(plot) } else { game.toggle(plot) }
}

pub fn set_pencil(is_on: Bool) { @is_pencil_on = is_on }

pub fn cancel() {
  @current = none
  @aim = none
}

pub fn aim_at(plot: Plot?) { @aim = plot }
