// No claim says what a view draws. So this opens generated islands, and compares the chart, the map
// and the notebook with a plain model that uses none of the page's code.
import random
import test_tabs { BrowserTab, css, open_tab, role }

import ./playing { charted, listed, toggle }
import ./rules/chain_law { schedule_by_law }
import ./rules/island { Island, Islander, Plot, World, all_plots }

with test_tabs

const names: List<Text> = ["Ada", "Bo", "Cy", "Dot", "Eli", "Fay"]

data Scene { island: Island, world: World, viewer: Islander, day: Int }

fn color_of(world: World, who: Int) -> Text {
  if (world / 2.pow(who)) % 2 == 1 { "blue" } else { "brown" }
}

fn Scene.names_where(self, is_included: fn(Int) -> Bool) -> List<Text> {
  List.filled_by(@island.population, who => who).filter(is_included).map(who => names[who])
}

fn Scene.spell(self, world: World) -> Text {
  @names_where(who => color_of(world, who) == "blue").map(name => name.first_bytes(1)).join("")
}

fn Scene.fits_sight(self, world: World) -> Bool {
  @names_where(who => {
    is_seen = who != @viewer and not @island.hedges.has(Plot { viewer: @viewer, hidden: who })
    is_seen and color_of(world, who) != color_of(@world, who)
  }).is_empty()
}

fn Scene.reason_against(self, world: World) -> Text? {
  (heard, expected) = (schedule_by_law(@island, @world), schedule_by_law(@island, world))
  for evening in 1..@day {
    for who in 0..@island.population {
      match (heard[who] == evening, expected[who] == evening) {
        (true, false) => return "{names[who]} wouldn’t have rung on evening {evening}, but did."
        (false, true) => return "{names[who]} would have rung on evening {evening}, but didn’t."
        else => {}
      }
    }
  }

  none
}

fn expect_beliefs(tab: BrowserTab, scene: Scene) {
  worlds: List<World> = List.filled_by(2.pow(scene.island.population) - 1, i => i + 1)
  in_sight = worlds.filter(world => scene.fits_sight(world))
  possible = in_sight.filter(world => scene.reason_against(world) is none)
  for color in ["blue", "brown"] {
    side = possible.filter(world => color_of(world, scene.viewer) == color)
    expect listed(tab, ".if-{color} .possibility") == side.map(world => scene.spell(world))
    expect tab.texts(css(".if-{color} .count")) == ["{side.size}"]
    expect tab.texts(css("#map .name.{color}"))
      == scene.names_where(who => possible.all(world => color_of(world, who) == color))
  }

  gone = in_sight.filter_map(
    world => scene.reason_against(world).map(why => "{scene.spell(world)}: {why}")
  )
  (rows, reasons) = (listed(tab, ".discard"), tab.texts(css(".discard small")))
  expect List.filled_by(rows.size, i => "{rows[i]}: {reasons[i]}").sorted() == gone.sorted()
  expect (tab.texts(css(".notebook .count")).get(2) else "0") == "{gone.size}"
}

fn expect_bells(tab: BrowserTab, scene: Scene) {
  var heard = ""
  for who, bell in schedule_by_law(scene.island, scene.world) {
    badges = tab.texts(css(".islander[aria-label^={names[who]}] :is(.ringing, .rung)"))
    if bell is some(evening) and evening <= scene.day {
      cry = if color_of(scene.world, who) == "blue" { "Blue!" } else { "Brown!" }
      expect badges == [if evening == scene.day { "{cry}" } else { "{evening}" }]
      heard.add("{evening}")
    } else {
      expect badges.is_empty()
      heard.add(if scene.day > scene.island.population { "-" } else { "?" })
    }
  }

  expect charted(tab, "heard") == heard
}

fn expect_every_day(island: Island, world: World, viewer: Islander) {
  tab = open_tab("/")
  tab.click("Mute the bells")
  tab.store(:local, "design", "{island.population + 8 * world}")
  tab.visit("/?island=own")
  for plot in island.hedges {
    toggle(tab, "{names[plot.hidden]} from {names[plot.viewer]}")
  }

  tab.press_in("{names[viewer]}, {color_of(world, viewer)} eyes", "enter")

  for day in 1..=island.population + 1 {
    tab.click(if day > island.population { role(:tab, "Later") } else { "Evening {day}" })
    scene = Scene { island, world, viewer, day }
    expect_beliefs(tab, scene)
    expect_bells(tab, scene)
  }
}

// An island takes some seconds to read back, so there are just three of each size.
test "the page agrees with a plain model on every day" {
  set_time_limit(120s)
  (population, hedge_count) = (each(2..=6), each(1, 2, 4))
  var rng = random.new(population * 10 + hedge_count)
  island = Island { population, hedges: rng.sample(all_plots(population), hedge_count) }
  expect_every_day(island, rng.between(1, 2.pow(population) - 1), rng.below(population))
}

test "the longest notebook, of someone who sees nobody, agrees with a plain model on every day" {
  set_time_limit(120s)
  hedges = List.filled_by(5, hidden => Plot { viewer: 5, hidden })
  expect_every_day(Island { population: 6, hedges }, each(0b000001, 0b101010), 5)
}
