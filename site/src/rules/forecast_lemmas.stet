// The steps by which `Forecast.new` is proved to follow the rule on every day.
part of forecast

spec fn all_rang_before(bells: [Schedule], day: Int) -> Bool {
  every world in 1..bells.size {
    every bell in bells[world] { heard_before(day, bell) == bell }
  }
}

// `next` is `bells` with the evening of `day` added.
spec fn is_next(island: Island, bells: [Schedule], next: [Schedule], day: Int) -> Bool {
  is_complete(island, bells) and is_complete(island, next) and every world in 1..bells.size {
    every who in 0..island.population {
      rings = bells[world][who] is none and can_deduce(island, bells, world, who, day)
      next[world][who] == if rings { some(day) } else { bells[world][who] }
    }
  }
}

// Tonight's bells don't change what anyone could deduce on an earlier day.
proof fn past_is_kept(island: Island, bells: [Schedule], next: [Schedule], day: Int, earlier: Int) {
  require is_next(island, bells, next, day)
  require earlier < day and follows_rule(island, bells, earlier)
  claim follows_rule(island, next, earlier)
}

// Nor do they change what anyone could deduce today, and whoever was sure yesterday still is.
proof fn evening_follows_rule(island: Island, bells: [Schedule], next: [Schedule], day: Int) {
  require day >= 1 and is_next(island, bells, next, day) and all_rang_before(bells, day)
  require follows_rule(island, bells, day - 1)
  claim follows_rule(island, next, day)
}

// If an evening adds no bell in any world, no later one would.
proof fn silence_lasts(island: Island, bells: [Schedule], day: Int, later: Int) {
  require day >= 1 and is_next(island, bells, bells, day) and all_rang_before(bells, day)
  require follows_rule(island, bells, day - 1) and later >= day
  claim follows_rule(island, bells, later)

  evening_follows_rule(island, bells, bells, day)
}

// An evening that adds a bell is one of the first n.
proof fn change_is_in_time(island: Island, bells: [Schedule], next: [Schedule], day: Int) {
  require day >= 1 and is_next(island, bells, next, day) and next[0] == bells[0] and next != bells
  require every earlier in 0..=day { follows_rule(island, next, earlier) }
  claim day <= island.population

  chain_proof.law_lasts(island, next, day)
  if day > island.population {
    prove every world in 1..bells.size {
      every who in 0..island.population { next[world][who] == bells[world][who] }
    } by {
      chains.law_is_prompt(island, world, who)
    }
  }
}
