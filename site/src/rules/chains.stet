// The chain law, which says when each bell rings without looking at possibilities. It's a spoiler.
//
// Follow the hedges from the blue-eyed islanders, to those they can't see, to those whom they can't
// see, and so on. That's the chain. If it has a loop, nobody rings. Otherwise, if it has n people,
// those whom no hedge in it hides ring on evening n, the rest of it never rings, and everyone
// outside it rings on evening n + 1.
import ./group { Group, group_where, headcount, is_in, is_within }
import ./island { Island, Islander, World, world_limit }

pub spec fn bell_by_law(island: Island, world: World, who: Islander) -> Int? {
  chain = chain_of(island, world)
  if has_loop(island, chain) or is_hidden(island, chain, who) { return none }
  if is_in(who, chain) { headcount(chain) } else { headcount(chain) + 1 }
}

// The smallest group that has all of `blue`, and that no hedge leads out of.
pub spec fn chain_of(island: Island, blue: Group) -> Group {
  opaque

  claim is_within(blue, result) and is_closed(island, result)
  claim every other: Group {
    if is_within(blue, other) and is_closed(island, other) { is_within(result, other) }
  }

  group_where(who => every other: Group {
    if is_within(blue, other) and is_closed(island, other) { is_in(who, other) }
  })
}

pub spec fn is_closed(island: Island, members: Group) -> Bool {
  every who: Islander {
    if is_hidden(island, members, who) { is_in(who, members) }
  }
}

// In a loop, each islander is hidden from another of them.
pub spec fn has_loop(island: Island, chain: Group) -> Bool {
  any ring: Group { is_within(ring, chain) and is_loop(island, ring) }
}

pub spec fn is_loop(island: Island, ring: Group) -> Bool {
  ring != 0 and every who: Islander {
    if is_in(who, ring) { is_hidden(island, ring, who) }
  }
}

// Whether a hedge hides `who` from any of the `viewers`.
pub spec fn is_hidden(island: Island, viewers: Group, who: Islander) -> Bool {
  any viewer: Islander { is_in(viewer, viewers) and hides(island, viewer, who) }
}

pub spec fn hides(island: Island, viewer: Islander, who: Islander) -> Bool {
  opaque

  claim if result { who < island.population and who != viewer }

  who < island.population and who != viewer and not island.sees(viewer, who)
}

pub proof fn chain_fits(island: Island, world: World) {
  require world < world_limit(island.population)
  claim every who: Islander {
    if is_in(who, chain_of(island, world)) { who < island.population }
  }

  claim chain_of(island, world) != 0
  claim 1 <= headcount(chain_of(island, world)) <= island.population

  group.fits_island(world, island.population)
  group.only_zero_is_empty(world)
}

// A chain that leaves someone outside it is short enough for their bell to come in time.
pub proof fn law_is_prompt(island: Island, world: World, who: Islander) {
  require world < world_limit(island.population) and who < island.population
  claim if bell_by_law(island, world, who) is some(evening) { 1 <= evening <= island.population }

  chain_fits(island, world)
}

// Unless there's a loop, someone in the chain rings.
pub proof fn someone_leads(island: Island, world: World) {
  require world < world_limit(island.population) and not has_loop(island, chain_of(island, world))
  claim any who in 0..island.population {
    bell_by_law(island, world, who) == headcount(chain_of(island, world))
  }

  chain = chain_of(island, world)
  chain_fits(island, world)
  prove is_within(chain, chain)

  // If all of them were hidden, the chain itself would be a loop.
  prove not is_loop(island, chain)
}

// Without a loop, all of a chain is reached from those in it who aren't hidden.
pub proof fn leaders_reach_all(island: Island, chain: Group, reached: Group) {
  require not has_loop(island, chain) and is_closed(island, reached)
  require every who: Islander {
    if is_in(who, chain) and not is_hidden(island, chain, who) { is_in(who, reached) }
  }

  claim is_within(chain, reached)

  rest = group_where(who => is_in(who, chain) and not is_in(who, reached))
  prove is_within(rest, chain)
  prove not is_loop(island, rest)
}

// `more` has the same people as `fewer`, and all of its hedges.
pub spec fn adds_hedges(fewer: Island, more: Island) -> Bool {
  fewer.population == more.population and every hedge in fewer.hedges { more.hedges.has(hedge) }
}

// If some hedges change no bell, then nor does any part of them.
pub proof fn bells_hold_between(fewer: Island, middle: Island, more: Island, world: World) {
  require adds_hedges(fewer, middle) and adds_hedges(middle, more)
  require world < world_limit(fewer.population)
  require every who in 0..fewer.population {
    bell_by_law(fewer, world, who) == bell_by_law(more, world, who)
  }

  claim every who in 0..fewer.population {
    bell_by_law(middle, world, who) == bell_by_law(fewer, world, who)
  }

  hedges_lengthen_chain(fewer, middle, world)
  hedges_lengthen_chain(middle, more, world)
  if not has_loop(fewer, chain_of(fewer, world)) {
    someone_leads(fewer, world)
    chain_fits(more, world)

    // The same people are hidden at both ends, so the extra hedges lead to nobody new.
    prove is_closed(more, chain_of(fewer, world))
    prove chain_of(middle, world) == chain_of(fewer, world)
  }
}

// No hedge brings back a bell.
pub proof fn silence_stays(fewer: Island, more: Island, world: World, who: Islander) {
  require adds_hedges(fewer, more) and bell_by_law(fewer, world, who) is none
  claim bell_by_law(more, world, who) is none

  hedges_lengthen_chain(fewer, more, world)
}

proof fn hedges_lengthen_chain(fewer: Island, more: Island, world: World) {
  require adds_hedges(fewer, more)

  spec (shorter, longer) = (chain_of(fewer, world), chain_of(more, world))
  claim is_within(shorter, longer)
  claim every who: Islander {
    if is_hidden(fewer, shorter, who) { is_hidden(more, longer, who) }
  }

  claim if has_loop(fewer, shorter) { has_loop(more, longer) }

  prove every viewer: Islander {
    every who: Islander {
      if hides(fewer, viewer, who) { hides(more, viewer, who) }
    }
  }

  prove is_closed(fewer, longer)
}
