// The chart of bells: when each one is wanted, and when it rang.
import icons { Icon }

import ../rules/cast { name_of }
import ../rules/island { Islander, eye_color }
import ../state/days
import ../state/game

pub view BellChart() {
  <table class="chart" aria-label="Bells">
    <thead>
      <tr>
        <th scope="col" class="corner">"Evening"</th>
        for day in 1..=days.ever_after { <DayHeading day={day}/> }
      </tr>
    </thead>
    <tbody>
      for who in 0..game.population { <BellRow who={who}/> }
    </tbody>
  </table>
  if game.puzzle is not none { <Legend/> }
}

view Legend() {
  <p class="legend" aria-hidden="true">
    <span class="mark wanted"></span>"wanted"
    <span class="mark wanted heard"></span>"right"
    <span class="mark heard"></span>"wrong"
  </p>
}

view DayHeading(day: Int) {
  live is_last = day == days.ever_after

  <th scope="col" class.never={@is_last}>
    <button
      class="plain day"
      aria-label={if @is_last { "Never" } else { "Evening {day}" }}
      aria-pressed={days.is_evening and days.day == day}
      on.click={days.go_to(day)}
    >
      if @is_last { "Never" } else { "{day}" }
    </button>
  </th>
}

view BellRow(who: Islander) {
  live wanted = game.wanted.bells[game.world][who] else days.ever_after
  live rang = game.outcome.bells[game.world][who] else days.ever_after

  <tr>
    <th scope="row">
      <span class="who eyes-{eye_color(game.world, who).name}">{name_of(who)}</span>
    </th>
    for day in 1..=days.ever_after {
      <td class.today={days.is_evening and days.day == day}>
        <Mark
          is_wanted={day == @wanted}
          is_heard={day == @rang and day <= days.heard}
          is_silence={day == days.ever_after}
        />
      </td>
    }
  </tr>
}

table mark_label(is_wanted: Bool, is_heard: Bool) -> Str {
  true  | true  => "As wanted"
  true  | false => "Wanted"
  false | _     => "Not wanted"
}

view Mark(is_wanted: Bool, is_heard: Bool, is_silence: Bool) {
  if is_wanted or is_heard {
    <span
      class="mark"
      class.wanted={is_wanted}
      class.heard={is_heard}
      role="img"
      aria-label={mark_label(is_wanted, is_heard)}
    >
      <Icon name={if is_silence { icons.bell_off } else { icons.bell }}/>
    </span>
  }
}
