// The island, seen from above. The map as a whole hears the pointer, since a stroke crosses many
// things. Each thing on it only hears the keyboard and screen readers.
import ../rules/cast { name_of, person }
import ../rules/island { Islander, Plot, all_plots, eye_color }
import ../rules/layout { figure_reach, map_size, on_plot, speech_offset, spot }
import ../state/advice
import ../state/days
import ../state/drawing
import ../state/game
import ../state/keys
import ../state/mind
import ../state/picking
import ./bell { HasRung, Ringing, Wanted }
import ./crosses { Crosses }
import ./figure { Figure }
import ./hedge { PlotArt }
import ./scenery { Scenery }
import ./sight { Arrowheads, SightLines }

pub view IslandMap() {
  <svg
    id="map"
    viewBox="{-map_size / 2.0} {-map_size / 2.0} {map_size} {map_size}"
    role="group"
    aria-label="The island"
    class.aiming={drawing.aim is not none}
    on.pointerdown={drawing.press(event)}
    on.pointermove={drawing.move(event)}
    on.pointerup={drawing.release(event)}
    // The press has moved the focus, which the browser might give to a neighbor.
    on.mousedown.prevent={}
    // A tap has acted by now, so no click may follow it into whatever it has opened.
    on.touchend.prevent={}
    on.pointercancel={drawing.cancel()}
    // A finger or a pen leaves as it lifts, when its caption has yet to be read.
    on.pointerleave={if not (event.touch or event.pen) { drawing.aim_at(none) }}
  >
    <Scenery population={game.population}/>
    <SightLines island={drawing.preview.garden.island()} aim={drawing.aim} viewer={mind.chosen}/>
    for plot in all_plots(game.population) key (plot.viewer, plot.hidden) {
      <PlotControl plot={plot}/>
    }
    // It's drawn here, so that no hedge covers it, and it covers nobody's name.
    if advice.step is some(step) {
      <g class="step-mark" transform="translate({on_plot(game.population, step.plot, 0.0).svg()})">
        <Ring radius={36.0}/>
      </g>
    }
    for who in 0..game.population { <Resident who={who}/> }
    <Arrowheads island={drawing.preview.garden.island()}/>
    <Crosses population={game.population} plots={drawing.preview.crosses}/>
    <polyline class="trail" points={drawing.trail.map(point => point.svg()).join(" ")}/>
  </svg>
  <span id="crossed-out" hidden>"Crossed out."</span>
}

table description_ids(is_crossed: Bool, is_next_step: Bool) -> Literal? {
  true  | true  => "crossed-out gardener-step"
  true  | false => "crossed-out"
  false | true  => "gardener-step"
  false | false => none
}

view PlotControl(plot: Plot) {
  live growth = drawing.preview.garden.growth(plot)
  live is_crossed = drawing.preview.crosses.has(plot)
  live is_off_limits = if drawing.is_pencil_on { @growth == :hedge } else { @is_crossed }

  <g
    id={picking.id_of(:plot(plot))}
    class="plot"
    class.aimed={drawing.aim == plot}
    role="checkbox"
    tabindex="0"
    aria-label="Hide {name_of(plot.hidden)} from {name_of(plot.viewer)}"
    aria-checked={@growth is :hedge | :yews}
    aria-describedby={description_ids(@is_crossed, advice.step?.plot == plot)}
    aria-disabled={@is_off_limits or @growth is :rocks | :yews}
    on.click={drawing.click(event, :plot(plot))}
    on.keydown.enter={keys.tap_once(event, :plot(plot))}
    on.keydown.space.prevent={keys.tap_once(event, :plot(plot))}
    on.focus={drawing.aim_at(plot)}
    on.blur={drawing.aim_at(none)}
  >
    <PlotArt population={game.population} plot={plot} growth={@growth} is_blooming={game.is_won}/>
  </g>
}

view Resident(who: Islander) {
  live eyes = eye_color(mind.world, who)
  live known_eyes = if mind.beliefs is some(beliefs) {
    beliefs.known_color(who)
  } else {
    some(@eyes)
  }

  live bell = game.outcome.bells[mind.world][who]
  live outward = speech_offset(game.population, who)

  <g
    id={picking.id_of(:islander(who))}
    class="islander"
    class.marked={advice.viewer == who}
    role="button"
    tabindex="0"
    aria-pressed={mind.chosen == who}
    aria-label="{name_of(who)}, {@eyes.name} eyes"
    aria-describedby={if advice.viewer == who { "gardener-viewer" }}
    transform="translate({spot(game.population, who).svg()})"
    on.click={drawing.click(event, :islander(who))}
    on.keydown.enter={keys.tap_once(event, :islander(who))}
    on.keydown.space.prevent={keys.tap_once(event, :islander(who))}
  >
    <circle class="spotlight" r={figure_reach}/>
    if advice.viewer == who { <Ring radius={figure_reach - 4.0}/> }
    <Figure person={person(who)} eyes={@known_eyes}/>
    if not days.is_evening and not mind.is_dreaming {
      <Wanted evening={game.wanted.bells[game.world][who]} place={@outward}/>
    }
    if days.is_evening and @bell is some(evening) {
      if evening == days.day { <Ringing color={@eyes} place={@outward}/> }
      if evening < days.day { <HasRung evening={evening} place={@outward}/> }
    }
  </g>
}

// The gardener's mark. Its pale edge shows by day and by night.
view Ring(radius: F64) {
  <circle class="ring edge" r={radius}/>
  <circle class="ring" r={radius}/>
}
