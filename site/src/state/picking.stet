// What a tap on the map is for. Drawings overlap, so the browser is asked which is on top.
import browser

import ../rules/island { Islander, Plot, all_plots }
import ../rules/layout { Point, is_on_cross, plot_at }
import ./game

pub fn plot_id(plot: Plot) -> HtmlName { "plot-{plot.viewer}-{plot.hidden}" }
pub fn islander_id(who: Islander) -> HtmlName { "islander-{who}" }

// The plot whose drawing is on top, or else the nearest. `point` is where the event is on the map.
pub fn plot_under(event: PointerEvent, point: Point) -> Plot? {
  // Crosses lie over everything, but the browser looks through them.
  game.sketch.crosses.last_where(plot => is_on_cross(game.population, plot, point))
    else plot_drawn_at(event)
    else plot_at(game.population, point)
}

// The event's own target won't do, since it may be a highlight, or something near a finger.
fn plot_drawn_at(event: PointerEvent) -> Plot? {
  layers = document.elements_from_point(event.client_x, event.client_y)
  top = try layers.first_where(it => not it.matches(".halo, .spotlight"))
  id = (try top.closest(".plot")).id
  all_plots(game.population).first_where(plot => plot_id(plot) == id)
}

// Moves the focus as a click would, with no ring and no scrolling.
pub fn focus(plot: Plot?, who: Islander?) {
  id = plot.map(plot_id) else who.map(islander_id) else {
    document.active_element?.blur()
    return
  }

  document.get_element_by_id(id)?.focus(focus_visible: false, prevent_scroll: true)
}
