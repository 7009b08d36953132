// What each address opens. Links that have been sent, and islands that players have saved, depend
// on these answers. So if one of these tests fails, mend the code and leave the answer as it is.
import codec
import sha256

import ./chain_law { schedule_by_law }
import ./design { Design }
import ./island { Island, Plot, World }
import ./place { Place }
import ./puzzle { Puzzle }

const initials: List<Text> = ["A", "B", "C", "D", "E", "F"]

fn spell_plots(plots: [Plot]) -> Text {
  plots.map(plot => initials[plot.viewer] + initials[plot.hidden]).sorted().join(" ")
}

fn spell_rumor(puzzle: Puzzle, world: World) -> Text {
  var blue = "", bells = ""
  for who, bell in puzzle.wanted.bells[world] {
    if (world / 2.pow(who)) % 2 == 1 { blue.add(initials[who]) }
    bells.add(bell.map(evening => "{evening}") else "-")
  }

  "{blue}:{bells}"
}

// Each rumor's blue eyes and bells, and then the plots, written as they are in the almanac.
fn opens(slug: Text) -> Text {
  puzzle = Place.read(slug)?.puzzle() else return "nothing"
  rumors = puzzle.worlds.map(world => spell_rumor(puzzle, world)).join(" ")
  ground = puzzle.answer.ground
  (yews, rocks) = (spell_plots(ground.yews), spell_plots(ground.rocks))
  "{rumors} answer({spell_plots(puzzle.answer.planted)}) yews({yews}) rocks({rocks})"
}

// The gifts' numbers were worked out from the format, and not by `Design.code`.
test opens {
  "gift-522"          => "A:2- answer(AB) yews() rocks()"
  "gift-2075"         => "AB:-23 answer(BA) yews() rocks()"
  "gift-8716"         => "A:3--4 answer(AB BC) yews() rocks()"
  "gift-16778349"     => "ACD:45-4- answer(AC DE) yews() rocks()"
  "gift-17179869870"  => "ACE:4-4545 answer(AB) yews() rocks()"
  "gift-279241048326" => "F:-----6 answer(BA CB DC ED FE) yews() rocks()"
  "gift-549755813886" => "ABCDEF:------ answer(EF FE) yews() rocks()"
  "gift-549755813902" => "nothing"
  "calm-0"            => "D:---5- answer(CE DA DC) yews(CB) rocks(AB AE BC DE EC ED)"
  "calm-7"            => "B:54--- answer(BC ED) yews(BE) rocks(AB AC AE DA EA EC)"
  "choppy-0"          => "AE:----5 CE:----5 answer(BA EC ED) yews(DB) rocks(AC AD CE)"
  "choppy-7"          => "BCD:---5- BC:-3344 answer(BA DB DE) yews(DC) rocks(CD EB ED)"
  "choppy-4294967295" => "BC:544-- AC:5---- answer(AB BD CE) yews(AC) rocks(BC EA EC)"
  "choppy-4294967296" => "nothing"
  "stormy-0"          => "AB:2-3333 BCD:6-5--- DE:333223 answer(AB CF FB FE) yews(FD) rocks(AD AF BE EF FC)"
  "stormy-7"          => "BC:--6--- D:--4344 BF:-34443 answer(BA CD CE EF) yews(DB) rocks(CF DA EC FD FE)"
  "1"                 => "A:2-3 answer(AB) yews() rocks()"
  "10"                => "BDE:----6- answer(BF EB FA) yews(AD BC CD) rocks(BA CA CF EA EF)"
  "20"                => "AEF:-44433 ACD:-54--5 BCD:-6---- answer(BC CD CE DA FA) yews(BF) rocks(CA DE EA)"
}

// This notices a change to the generator that alters only a few seeds in a hundred.
fn digest_of_voyages(weather: Text) -> Text {
  puzzles = List.filled_by(100, i => opens("{weather}-{i * 1009}"))
  codec.hex(sha256.sha256(puzzles.join("\n"))).first_bytes(16)
}

test "a hundred seeds of each weather open the puzzles that they always have" {
  set_time_limit(120s)
  expect digest_of_voyages("calm") == "2badd538f9331bb7"
  expect digest_of_voyages("choppy") == "e7eb44be1bcc7daf"
  expect digest_of_voyages("stormy") == "51cd3115b769011d"
}

// The same, with the answers left out.
fn digest_of_targets(weather: Text) -> Text {
  targets = List.filled_by(100, i => {
    puzzle = opens("{weather}-{i * 1009}")
    "{puzzle.cut_text(" answer(").0}{puzzle.cut(')').1 else ""}"
  })

  codec.hex(sha256.sha256(targets.join("\n"))).first_bytes(16)
}

test "whatever their answers, generated puzzles keep their rumors, bells, rocks and yews" {
  set_time_limit(120s)
  expect ["calm", "choppy", "stormy"].map(weather => digest_of_targets(weather))
    == ["3b62fccbccb2e649", "b3db9cf227180044", "ff0f2cd3fc53cffc"]
}

fn expect_gift(code: Int, design: Design) {
  expect Place.gift(design).slug() == "gift-{code}"
  expect Design.from_code(code) == design

  // A lone hedge changes the bells just when it's in front of someone with blue eyes.
  has_puzzle = design.hedges.any(plot => (design.world / 2.pow(plot.viewer)) % 2 == 1)
  expect Place.read("gift-{code}") == if has_puzzle { some(Place.gift(design)) } else { none }
}

test "each population, coloring and plot keeps its own place in a gift's number" {
  set_time_limit(120s)
  population = each(2..=6)
  for world in 1..2.pow(population) {
    unhedged = population + 8 * world
    expect_gift(unhedged, Design { population, world, hedges: [] })

    var worth = 512
    for viewer in 0..population {
      for hidden in 0..population {
        if hidden == viewer { continue }
        hedged = Design { population, world, hedges: [Plot { viewer, hidden }] }
        expect_gift(unhedged + worth, hedged)
        worth *= 2
      }
    }
  }
}

fn expect_opened_if_hedges_matter(design: Design) {
  (population, hedges) = (design.population, design.garden().planted)
  bells = schedule_by_law(Island { population, hedges }, design.world)
  opened = Place.read("gift-{design.code()}")?.puzzle()
  if bells == schedule_by_law(Island { population, hedges: [] }, design.world) {
    expect opened is none
  } else {
    expect opened?.worlds == [design.world] and opened?.wanted.bells[design.world] == bells

    // Silence takes a loop of two. Otherwise each islander who never rings takes one hedge.
    silent = bells.count(bell => bell is none)
    expect opened?.par() == if silent == population { 2 } else { silent }
  }
}

test "each gift of two or three people opens just when it needs planting, with a true par" {
  for code in 0..1 << 15 {
    if Design.from_code(code) is some(design) and design.population <= 3 {
      expect_opened_if_hedges_matter(design)
    }
  }
}

test "a gift of any size opens just when it needs planting, with a true par" (design: Design) {
  set_time_limit(120s)
  expect_opened_if_hedges_matter(design)
}
