// The islands that a player can go to, and how an address names them.
import ./almanac { levels }
import ./design { Design }
import ./garden { Garden }
import ./level { Level }
import ./puzzle { Puzzle }
import ./voyage { Weather, discover }

pub type LevelNumber = Int where 1 <= it <= levels.size

pub type Place =
  | level(LevelNumber)
  | voyage(weather: Weather, seed: u32)
  | gift(Design)
  | own_island

pub fn Place.slug(self) -> Text {
  match self {
    :level(number) => "{number}"
    :voyage(weather, seed) => "{weather.name}-{seed}"
    :gift(design) => "gift-{design.code()}"
    :own_island => "own"
  }
}

pub fn Place.read(slug: Str) -> Place? {
  // No gift that a link opens can be won by planting nothing.
  claim if result is some(:gift(design)) {
    if design.puzzle() returns puzzle {
      if puzzle.is_solved_by(Garden(puzzle.answer.ground, [])) returns is_won { not is_won }
    }
  }

  if slug == "own" { return :own_island }
  (kind, some(digits)) = slug.cut('-') else return :level(try LevelNumber.of(try slug.to_int()))
  number = try digits.to_int()
  if kind == "gift" {
    design = try Design.from_code(number)
    return if design.needs_planting() { :gift(design) } else { none }
  }

  :voyage(try Weather.from_name(kind), try u32.of(number))
}

pub fn Place.as_level(self) -> Level? {
  if self is :level(number) { levels[number - 1] } else { none }
}

// The player's own island has no target.
pub fn Place.puzzle(self) -> Puzzle? {
  match self {
    :level(number) => levels[number - 1].puzzle()
    :voyage(weather, seed) => discover(weather, seed)
    :gift(design) => design.puzzle()
    :own_island => none
  }
}

pub data Signpost { region: Text, title: Text, brief: Text }

pub fn Place.signpost(self) -> Signpost {
  match self {
    :level(number) => {
      level = levels[number - 1]
      Signpost {
        region: "{level.chapter.title} · {number} of {levels.size}",
        title: level.title,
        brief: level.brief,
      }
    }
    :voyage(weather, seed) => Signpost {
      region: "Uncharted · {weather.title}",
      title: "Island {seed}",
      brief: "There’s no hint for this one, but there is a way to get the bells below.",
    }
    :gift(_) => Signpost {
      region: "A message in a bottle",
      title: "A friend’s island",
      brief: "Someone planted hedges that gave these bells, and then cut them down. Can you do it too?",
    }
    :own_island => Signpost {
      region: "Free play",
      title: "Your own island",
      brief: "Choose the people and plant what you like. The chart shows when they’ll ring.",
    }
  }
}
