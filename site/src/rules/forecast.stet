// When each bell rings. To work out one world, the islanders have to know what would happen in all
// the others, so every world is worked out together, an evening at a time.
import ./chain_proof
import ./chains { bell_by_law }
import ./island { Island, Islander, Plot, World, eye_color, world_limit }

part forecast_lemmas

// The evening on which each islander rings, or none for one who never does.
pub type Schedule = List<Int?>

// A bell as it's known during `day`. That evening's bells haven't been heard yet, which is what
// makes all the decisions of one evening happen together.
pub fn heard_before(day: Int, bell: Int?) -> Int? {
  if bell is some(evening) and evening < day { evening } else { none }
}

// Every bell that rang before `day`, in either schedule, rang on the same evening in the other.
pub spec fn sound_the_same(a: [Int?], b: [Int?], day: Int) -> Bool {
  a.size == b.size and every who in 0..a.size {
    if has_rung(a[who], day - 1) or has_rung(b[who], day - 1) { a[who] == b[who] }
  }
}

// The rule of the game: every world that fits what `who` sees, and the bells so far, agrees on the
// color of their eyes.
pub spec fn can_deduce(
  island: Island,
  bells: [Schedule],
  world: World,
  who: Islander,
  day: Int,
) -> Bool {
  require bells.size == world_limit(island.population) and world < bells.size

  every other in 1..bells.size {
    if island.looks_alike(who, world, other) and sound_the_same(bells[world], bells[other], day) {
      eye_color(other, who) == eye_color(world, who)
    }
  }
}

pub spec fn has_rung(bell: Int?, day: Int) -> Bool { bell is some(evening) and evening <= day }

pub spec fn is_complete(island: Island, bells: [Schedule]) -> Bool {
  bells.size == world_limit(island.population)
    and every schedule in bells { schedule.size == island.population }
}

// By the end of `day`, just those who can deduce their color have rung.
pub spec fn follows_rule(island: Island, bells: [Schedule], day: Int) -> Bool {
  require is_complete(island, bells)

  every world in 1..bells.size {
    every who in 0..island.population {
      has_rung(bells[world][who], day) == (day >= 1 and can_deduce(island, bells, world, who, day))
    }
  }
}

// On an island of n people, every bell rings on one of the first n evenings.
pub spec fn ends_in_time(island: Island, bells: [Schedule]) -> Bool {
  every world in 1..bells.size {
    every bell in bells[world] {
      if bell is some(evening) { 1 <= evening <= island.population }
    }
  }
}

// `bells` has a schedule for each world, and an unused one at 0.
pub type Forecast { pub readonly island: Island, pub readonly bells: List<Schedule> }
  claim is_complete(@island, @bells)
  // This covers every day that will ever come, so "never" really means never.
  claim every day: Int { follows_rule(@island, @bells, day) }
  // The page lets the day after evening n stand for the rest of time.
  claim ends_in_time(@island, @bells)

pub fn Forecast.new(take island: Island) -> Forecast {
  claim result.island == island

  // No layout that a player draws, or that a link holds, can hang or crash this.
  claim terminates
  claim never panics

  silence: Schedule = List.filled(island.population, none)
  var bells = List.filled(world_limit(island.population), silence)
  var day = 1
  loop {
    // The table holds only the bells of earlier days, and each of those days followed the rule.
    invariant day >= 1 and is_complete(island, bells) and all_rang_before(bells, day)
    invariant every earlier: Int {
      if earlier < day { follows_rule(island, bells, earlier) }
    }

    // It ends, since no bell comes after evening n.
    invariant day <= island.population + 1
    decreases island.population + 1 - day

    next = after_evening(island, bells, day)

    // An evening that's silent in every world teaches nobody anything, so all the rest are too.
    if next == bells {
      prove every later: Int {
        if later >= day { follows_rule(island, bells, later) }
      } by {
        silence_lasts(island, bells, day, later)
      }

      return Forecast { island, bells }
    }

    prove every earlier: Int {
      if earlier < day { follows_rule(island, next, earlier) }
    } by {
      past_is_kept(island, bells, next, day, earlier)
    }

    proof evening_follows_rule(island, bells, next, day)
    proof change_is_in_time(island, bells, next, day)
    bells = next
    day += 1
  }
}

// The bells are those of a second method, which never looks at possibilities.
pub proof fn bells_follow_chain_law(forecast: Forecast, world: World, who: Islander) {
  require world < forecast.bells.size and who < forecast.island.population
  claim forecast.bells[world][who] == bell_by_law(forecast.island, world, who)

  chain_proof.rule_gives_law(forecast.island, forecast.bells, world, who)
}

// The second level teaches this.
pub proof fn hidden_from_blue_never_rings(forecast: Forecast, world: World, hedge: Plot) {
  require world < forecast.bells.size and eye_color(world, hedge.viewer) == :blue
  require forecast.island.hedges.has(hedge) and hedge.fits(forecast.island.population)
  claim forecast.bells[world][hedge.hidden] is none

  bells_follow_chain_law(forecast, world, hedge.hidden)
}

pub fn Forecast.ringers(self, world: World, evening: Int) -> List<Islander> {
  require world < @bells.size

  // Each of that evening's bells is struck once, and no other is.
  claim every who: Islander {
    result.count_of(who) == Int(who < @island.population and @bells[world][who] == evening)
  }

  var found = List<Islander>()
  for who, bell in @bells[world] {
    if bell == evening { found.push(who) }
  }

  found
}

fn after_evening(island: Island, bells: [Schedule], day: Int) -> List<Schedule> {
  proved require is_complete(island, bells)
  claim is_next(island, bells, result, day) and result[0] == bells[0]

  List.filled_by(bells.size, world => List.filled_by(island.population, who => {
    bell = bells[world][who]
    if world > 0 and bell is none and is_sure(island, bells, world, who, day) {
      some(day)
    } else {
      bell
    }
  }))
}

fn is_sure(island: Island, bells: [Schedule], world: World, who: Islander, day: Int) -> Bool {
  proved require is_complete(island, bells) and world < bells.size
  claim result == can_deduce(island, bells, world, who, day)

  for other in 1..bells.size {
    if eye_color(other, who) == eye_color(world, who) { continue }
    if sounds_alike(bells[world], bells[other], day) and island.looks_alike(who, world, other) {
      return false
    }
  }

  true
}

fn sounds_alike(a: [Int?], b: [Int?], day: Int) -> Bool {
  require a.size == b.size
  claim result == sound_the_same(a, b, day)

  for who in 0..a.size {
    if heard_before(day, a[who]) != heard_before(day, b[who]) { return false }
  }

  true
}
