// The islands that a player can go to, and how an address names them.
import ./almanac { levels }
import ./level { Level }
import ./puzzle { Puzzle }

pub type LevelNumber = Int where 1 <= it <= levels.size

pub type Place = level(LevelNumber)

pub fn Place.slug(self) -> Text {
  match self {
    :level(number) => "{number}"
  }
}

pub fn Place.read(slug: Str) -> Place? {
  :level(try LevelNumber.of(try slug.to_int()))
}

pub fn Place.as_level(self) -> Level? {
  if self is :level(number) { levels[number - 1] } else { none }
}

pub fn Place.puzzle(self) -> Puzzle {
  match self {
    :level(number) => levels[number - 1].puzzle()
  }
}

pub data Signpost { region: Text, title: Text, brief: Text }

pub fn Place.signpost(self) -> Signpost {
  match self {
    :level(number) => {
      level = levels[number - 1]
      Signpost { region: "{level.chapter.title} · {number} of {levels.size}", title: level.title, brief: level.brief }
    }
  }
}
