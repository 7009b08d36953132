// Going from one island to another. The address decides, so Back and shared links work.
import router
import widgets/toasts

import ../rules/place { LevelNumber, Place }
import ./game

live slug = router.query("island")

pub var here: Place = destination()

fn destination() -> Place { Place.read(@slug else "") else :level(1) }

task follow_address {
  restart on @slug

  if @slug is some(slug) and Place.read(slug) is none {
    toasts.show("That link doesn’t lead to an island, so here’s another.")
  }

  @here = destination()
  game.begin(@here.puzzle())
}

pub fn link_to(place: Place) -> Href { "?island={place.slug()}" }

// The level that's `steps` on from this one.
pub fn neighbor(steps: Int) -> Place? {
  :level(number) = @here else return none
  :level(try LevelNumber.of(number + steps))
}
