// How a puzzle of the almanac is written down.
import ./garden { Garden, Ground }
import ./island { Islander, Plot, Population, World }
import ./puzzle { Puzzle }

pub table Chapter | title: Str {
  first_bells     | "First bells"
  stony_ground    | "Stony ground"
  two_rumors      | "Two rumors"
  three_rumors    | "Three rumors"
}

// Islanders go by their initials. Each word of `blue` is a world, so "AC" gives Ada and Cy blue
// eyes. Each word of the other three is a plot, so "AC" is the one that hides Cy from Ada. No
// target is written here, since it's worked out from the answer.
pub data Level {
  chapter: Chapter,
  title: Text,
  brief: Text,
  hint: Text,
  lesson: Text = "",
  population: Population,
  blue: Text,
  answer: Text,
  yews: Text = "",
  rocks: Text = "",
}

pub fn Level.puzzle(self) -> Puzzle {
  ground = Ground { population: @population, yews: read_plots(@yews), rocks: read_plots(@rocks) }

  Puzzle(@blue.words().list().map(word => read_world(word)), Garden(ground, read_plots(@answer)))
}

pub fn Level.par(self) -> Int { read_plots(@answer).size }

fn read_islander(initial: u8) -> Islander { Int(initial - 'A') }

fn read_world(word: [u8]) -> World { word.sum(initial => 1 << read_islander(initial)) }

fn read_plots(text: Str) -> List<Plot> {
  text.words()
    .list()
    .map(word => Plot { viewer: read_islander(word[0]), hidden: read_islander(word[1]) })
}
