// Finds what's under the pointer on the page. rules/hit.stet says what a press there is for.
import browser

import ../rules/hit { Hit, Target }
import ../rules/island { Plot, all_plots }
import ../rules/layout { Point, is_on_cross, map_size }
import ./game

pub fn id_of(target: Target) -> HtmlName {
  match target {
    :plot(plot) => "plot-{plot.viewer}-{plot.hidden}"
    :islander(who) => "islander-{who}"
  }
}

pub fn point_of(event: PointerEvent) -> Point {
  Point {
    x: (event.x / event.width - 0.5) * map_size,
    y: (event.y / event.height - 0.5) * map_size,
  }
}

pub fn hit_of(event: PointerEvent) -> Hit {
  point = point_of(event)
  Hit(game.population, point, crossed_plot_at(point) else topmost_plot_at(event))
}

// Crosses lie over everything, but the browser looks through them.
fn crossed_plot_at(point: Point) -> Plot? {
  game.sketch.crosses.last_where(plot => is_on_cross(game.population, plot, point))
}

// The other drawings overlap, so the browser is asked which is on top. The event's own target won't
// do, since it may be a highlight, or something near a finger.
fn topmost_plot_at(event: PointerEvent) -> Plot? {
  layers = document.elements_from_point(event.client_x, event.client_y)
  top = try layers.first_where(it => not it.matches(".halo, .spotlight"))
  id = (try top.closest(".plot")).id
  all_plots(game.population).first_where(plot => id_of(:plot(plot)) == id)
}

// Moves the focus as a click would, with no ring and no scrolling.
pub fn focus(target: Target?) {
  id = target.map(id_of) else {
    document.active_element?.blur()
    return
  }

  document.get_element_by_id(id)?.focus(focus_visible: false, prevent_scroll: true)
}
