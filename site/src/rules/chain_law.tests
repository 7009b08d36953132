// A second way to get a schedule, which never looks at possibilities and so shares no reasoning
// with the forecast. chains.stet states the same law for proofs, and shares no code with this.
//
// Follow the hedges from the blue-eyed islanders, to those they can't see, to those whom they can't
// see, and so on. That's the chain. If it has a loop, nobody rings. Otherwise, if it has n people,
// those whom no hedge in it hides ring on evening n, the rest of it never rings, and everyone
// outside it rings on evening n + 1.
import ./forecast { Schedule }
import ./island { Island, World }

pub fn schedule_by_law(island: Island, world: World) -> Schedule {
  everyone = List.filled_by(island.population, who => who)
  blue = everyone.filter(who => (world / 2.pow(who)) % 2 == 1)
  hidden = hidden_from(island, blue)
  chain = everyone.filter(who => blue.has(who) or hidden.has(who))
  has_loop = chain.any(who => hidden_from(island, [who]).has(who))

  everyone.map(who => {
    if has_loop or hidden.has(who) { return none }
    if chain.has(who) { some(chain.size) } else { some(chain.size + 1) }
  })
}

// Everyone who's reached from `viewers` by one hedge or more.
fn hidden_from(island: Island, viewers: [Int]) -> List<Int> {
  var found = List<Int>()
  loop {
    hedge = island.hedges.first_where(it => {
      (viewers.has(it.viewer) or found.has(it.viewer)) and not found.has(it.hidden)
    }) else return found

    found.push(hedge.hidden)
  }
}
