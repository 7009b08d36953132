// The chain law as code. A forecast works out every world together, which is too slow for trying
// thousands of layouts. This gets the same bells for just one world, by tracing its chain.
import ./chains { bell_by_law, chain_of, has_loop, is_closed, is_hidden, is_loop }
import ./forecast { Forecast, Schedule }
import ./group { Group, is_in, is_within }
import ./island { Island, Islander, World }

pub fn schedule(island: Island, world: World) -> Schedule {
  claim result.size == island.population
  claim every who in 0..island.population { result[who] == bell_by_law(island, world, who) }
  claim every full: Forecast {
    if full.island == island and world < full.bells.size { result == full.bells[world] }
  }

  claim terminates

  prove every full: Forecast {
    every who in 0..island.population {
      if full.island == island and world < full.bells.size {
        full.bells[world][who] == bell_by_law(island, world, who)
      }
    }
  } by {
    forecast.bells_follow_chain_law(full, world, who)
  }

  chain = trace_chain(island, world)
  if finds_loop(island, chain) { return List.filled(island.population, none) }
  (hidden, length) = (hidden_from(island, chain), group.size(chain))
  List.filled_by(island.population, who => {
    if group.has(hidden, who) { return none }
    if group.has(chain, who) { some(length) } else { some(length + 1) }
  })
}

fn trace_chain(island: Island, blue: Group) -> Group {
  claim result == chain_of(island, blue)

  var chain = blue
  loop {
    invariant is_within(blue, chain) and is_within(chain, chain_of(island, blue))
    decreases 6 - group.size(chain)

    longer = group.either(chain, hidden_from(island, chain))
    if longer == chain { return chain }
    proof group.part_is_smaller(chain, longer)
    chain = longer
  }
}

// It drops whoever isn't hidden from one of the rest, until that leaves a loop or nobody.
fn finds_loop(island: Island, chain: Group) -> Bool {
  claim result == has_loop(island, chain)

  var rest = chain
  loop {
    invariant is_within(rest, chain)
    invariant every ring: Group {
      if is_within(ring, chain) and is_loop(island, ring) { is_within(ring, rest) }
    }

    decreases group.size(rest)

    fewer = group.both(rest, hidden_from(island, rest))
    if fewer == rest { return rest != 0 }
    proof group.part_is_smaller(fewer, rest)
    rest = fewer
  }
}

fn hidden_from(island: Island, viewers: Group) -> Group {
  claim every who: Islander { is_in(who, result) == is_hidden(island, viewers, who) }

  var hidden: Group = 0
  for hedge in island.hedges {
    if group.has(viewers, hedge.viewer)
        and hedge.hidden != hedge.viewer
        and hedge.hidden < island.population {
      hidden = group.either(hidden, group.only(hedge.hidden))
    }
  }

  hidden
}
