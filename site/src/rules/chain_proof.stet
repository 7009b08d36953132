// Why perfect logicians follow the chain law. Suppose that they have until today. Then one whose
// bell is due can rule out the other color, and one whose bell isn't due can't.
import ./chains { bell_by_law, chain_of, has_loop, hides, is_closed, is_hidden, is_loop }
import ./forecast { Schedule, can_deduce, follows_rule, has_rung, is_complete, sound_the_same }
import ./group { Group, group_where, headcount, is_in, is_within }
import ./island { Island, Islander, World, eye_color, world_limit }

// By the law, no bell before `day` tells these worlds apart.
spec fn agree_before(island: Island, a: World, b: World, day: Int) -> Bool {
  every who in 0..island.population {
    (first, second) = (bell_by_law(island, a, who), bell_by_law(island, b, who))
    if has_rung(first, day - 1) or has_rung(second, day - 1) { first == second }
  }
}

// The two differ in the eyes of `who`, and in none that `who` can see.
spec fn differ_unseen(island: Island, who: Islander, a: Group, b: Group) -> Bool {
  is_in(who, a) != is_in(who, b) and every other in 0..island.population {
    other == who or hides(island, who, other) or is_in(other, a) == is_in(other, b)
  }
}

proof fn sight_is_membership(island: Island, who: Islander, a: World, b: World) {
  claim differ_unseen(island, who, a, b)
    == (island.looks_alike(who, a, b) and eye_color(a, who) != eye_color(b, who))
}

// If a leader's eyes were brown, the chain would be shorter, and someone would have rung already.
proof fn leader_is_sure(island: Island, world: World, other: World, who: Islander) {
  require world < world_limit(island.population) and other < world_limit(island.population)
  require differ_unseen(island, who, world, other)
  require bell_by_law(island, world, who) == headcount(chain_of(island, world))
  claim not agree_before(island, world, other, headcount(chain_of(island, world)))

  (chain, shorter) = (chain_of(island, world), chain_of(island, other))
  rest = group_where(it => is_in(it, chain) and it != who)
  prove is_in(who, chain) and not is_in(who, rest)
  prove is_closed(island, rest)
  group.fits_island(other, island.population)
  prove is_within(other, rest)
  group.part_is_smaller(shorter, chain)
  chains.someone_leads(island, other)
}

// If an outsider's eyes were blue, the chain would be longer, and its leaders wouldn't have rung.
proof fn outsider_is_sure(island: Island, world: World, other: World, who: Islander) {
  require world < world_limit(island.population) and other < world_limit(island.population)
  require not has_loop(island, chain_of(island, world))
  require agree_before(island, world, other, headcount(chain_of(island, world)) + 1)
  claim chain_of(island, other) == chain_of(island, world)

  (chain, imagined) = (chain_of(island, world), chain_of(island, other))
  chains.chain_fits(island, world)
  chains.someone_leads(island, world)
  chains.someone_leads(island, other)

  // The first bells came on the same evening, so the chains are as long as each other.
  prove headcount(imagined) == headcount(chain)

  // They have the same leaders, so one holds the other.
  chains.leaders_reach_all(island, chain, imagined)
}

// The possibility that keeps `who` in doubt the longest: their own color is the other one, and all
// whom they can't see have blue eyes.
spec fn rival(island: Island, world: World, who: Islander) -> Group {
  opaque

  claim every it: Islander {
    is_in(it, result)
      == if it == who { not is_in(who, world) } else { is_in(it, world) or hides(island, who, it) }
  }

  group_where(it => if it == who {
    not is_in(who, world)
  } else {
    is_in(it, world) or hides(island, who, it)
  })
}

// In the rival, the chain is the same or one shorter, so it too has had no bell that would differ.
proof fn blue_eyed_doubt(island: Island, world: World, who: Islander, day: Int) {
  require world < world_limit(island.population) and is_in(who, world)
  require day >= 1 and not has_rung(bell_by_law(island, world, who), day)
  claim rival(island, world, who) != 0
    and agree_before(island, world, rival(island, world, who), day)

  other = rival(island, world, who)
  (chain, imagined) = (chain_of(island, world), chain_of(island, other))
  prove is_within(other, chain)
  rejoined = group_where(it => it == who or is_in(it, imagined))
  prove is_within(world, rejoined) and is_closed(island, rejoined)
  prove is_within(chain, rejoined)
  chains.chain_fits(island, world)
  group.only_zero_is_empty(imagined)
  empty_chain(island)
  if is_hidden(island, chain, who) {
    group.part_is_smaller(imagined, chain)

    // A hedge brings them into the chain, whatever their color.
    prove chain == imagined
  } else {
    // Only they have left the chain.
    group.one_more(imagined, chain, who)
    loop_is_kept(island, chain, imagined, who)
  }
}

proof fn empty_chain(island: Island) { claim chain_of(island, 0) == 0 and not has_loop(island, 0) }

// Someone who isn't hidden is in no loop, so leaving them out breaks none.
proof fn loop_is_kept(island: Island, chain: Group, rest: Group, who: Islander) {
  require not is_hidden(island, chain, who)
  require every it: Islander {
    if is_in(it, chain) { it == who or is_in(it, rest) }
  }

  claim if has_loop(island, chain) { has_loop(island, rest) }
}

// In the rival, the chain is the same, or else it's longer and both worlds have been silent.
proof fn brown_eyed_doubt(island: Island, world: World, who: Islander, day: Int) {
  require not is_in(who, world) and not has_rung(bell_by_law(island, world, who), day)
  claim rival(island, world, who) != 0
    and agree_before(island, world, rival(island, world, who), day)

  other = rival(island, world, who)
  (chain, imagined) = (chain_of(island, world), chain_of(island, other))
  prove is_within(world, imagined)
  group.part_is_smaller(chain, imagined)
}

// Up to the end of `day`, the bells are those of the law.
pub spec fn follows_law(island: Island, bells: [Schedule], day: Int) -> Bool {
  require is_complete(island, bells)

  every world in 1..bells.size {
    every who in 0..island.population {
      (bell, due) = (bells[world][who], bell_by_law(island, world, who))
      if has_rung(bell, day) or has_rung(due, day) { bell == due }
    }
  }
}

proof fn sounds_as_law(island: Island, bells: [Schedule], a: World, b: World, day: Int) {
  require is_complete(island, bells) and follows_law(island, bells, day - 1)
  require a < bells.size and b < bells.size
  claim sound_the_same(bells[a], bells[b], day) == agree_before(island, a, b, day)
}

proof fn sure_when_due(island: Island, bells: [Schedule], world: World, who: Islander, day: Int) {
  require is_complete(island, bells) and follows_law(island, bells, day - 1)
  require world < bells.size and who < island.population and day >= 1
  claim can_deduce(island, bells, world, who, day) == has_rung(bell_by_law(island, world, who), day)

  if has_rung(bell_by_law(island, world, who), day) {
    prove every other in 1..bells.size {
      if island.looks_alike(who, world, other) and eye_color(other, who) != eye_color(world, who) {
        not sound_the_same(bells[world], bells[other], day)
      }
    } by {
      sounds_as_law(island, bells, world, other, day)
      if is_in(who, chain_of(island, world)) {
        leader_is_sure(island, world, other, who)
      } else if agree_before(island, world, other, day) {
        outsider_is_sure(island, world, other, who)
      }
    }
  } else {
    if is_in(who, world) {
      blue_eyed_doubt(island, world, who, day)
    } else {
      brown_eyed_doubt(island, world, who, day)
    }

    other = rival(island, world, who)
    group.fits_island(world, island.population)
    group.fits_island(other, island.population)
    sight_is_membership(island, who, world, other)
  }
}

// The induction on the days.
pub proof fn law_lasts(island: Island, bells: [Schedule], day: Int) {
  require is_complete(island, bells) and day >= 0
  require every earlier in 0..=day { follows_rule(island, bells, earlier) }
  decreases day
  claim follows_law(island, bells, day)

  if day > 0 {
    law_lasts(island, bells, day - 1)
    prove every world in 1..bells.size {
      every who in 0..island.population {
        has_rung(bells[world][who], day) == has_rung(bell_by_law(island, world, who), day)
      }
    } by {
      sure_when_due(island, bells, world, who, day)
    }
  }
}

pub proof fn rule_gives_law(island: Island, bells: [Schedule], world: World, who: Islander) {
  require is_complete(island, bells) and every day: Int { follows_rule(island, bells, day) }
  require world < bells.size and who < island.population
  claim bells[world][who] == bell_by_law(island, world, who)

  chains.law_is_prompt(island, world, who)
  law_lasts(island, bells, island.population)
  if bells[world][who] is some(evening) and evening > island.population {
    law_lasts(island, bells, evening)
  }
}
