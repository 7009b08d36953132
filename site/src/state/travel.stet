// Going from one island to another. The address decides, so Back and shared links work.
import browser
import router
import widgets/toasts

import ../rules/garden { Garden }
import ../rules/place { LevelNumber, Place }
import ../rules/voyage { Weather }
import ./game
import ./kept_hedges
import ./own_island
import ./stars

live slug = router.query("island")

pub var here: Place = destination()

// An address that names no island leads to the first level that isn't solved.
fn destination() -> Place {
  Place.read(@slug else "") else :level((stars.awards.find(:unsolved) else 0) + 1)
}

// How many times Back or Forward has led to this page. That may leave the slug as it was, and the
// browser may even bring the page back from its cache, with all its vars.
pub var returns = 0

task count_returns {
  window.on_popstate(_ => @returns += 1)
  window.on_pageshow(event => if event.persisted { @returns += 1 })
}

task follow_address {
  restart on @slug, @returns

  arrive(destination())
  if Place.read(@slug else "") is not none { return }
  if @slug is not none {
    toasts.show("That link doesn’t lead to an island, so here’s another.")
  }

  // The address has to name this island, or Back would lead elsewhere once it's solved.
  router.replace(link_to(@here))
}

fn arrive(take place: Place) {
  @here = place
  if @here.puzzle() is some(puzzle) {
    game.begin(puzzle, Garden(puzzle.answer.ground, kept_hedges.read(@here)), puzzle.worlds[0])
  } else {
    own_island.open()
  }
}

pub fn link_to(place: Place) -> Href { "?island={place.slug()}" }

// The level that's `steps` on from this one.
pub fn neighbor(steps: Int) -> Place? {
  :level(number) = @here else return none
  :level(try LevelNumber.of(number + steps))
}

pub fn set_sail(weather: Weather) {
  router.push(link_to(:voyage(weather, u32(Random.below(100_000)))))
}
