// How well a player has done at each level.
import json { Json }

import ./level { Level }

pub table Award | label: Str {
  unsolved      | "not solved"
  solved        | "solved"
  sprout        | "solved in par, with the gardener’s help"
  star          | "solved in par"
}

// The fewest hedges that have solved each level, by its title.
pub data Record { fewest: Map<Text, Int> = Map() }
pub Record is Json

pub fn Record.add(edit self, title: Str, hedges: Int) {
  claim @fewest.get(title) is some(fewest) and fewest <= hedges

  // Playing again never costs a player what they've earned.
  claim every other, before in old @fewest { @fewest.get(other) is some(now) and now <= before }

  // Nor does it give them what they haven't: each entry is this very win, or was there already.
  claim every other, now in @fewest {
    (other == title and now == hedges) or (old @fewest).get(other) == now
  }

  @fewest[title] = min(hedges, @fewest.get(title) else hedges)
}

pub fn Record.has_par(self, level: Level) -> Bool {
  @fewest.get(level.title) is some(fewest) and fewest <= level.par()
}

// Wins that came after the gardener's help have a record of their own, which has no say in stars.
pub fn award(level: Level, unaided: Record, helped: Record) -> Award {
  spec title = level.title
  spec par = level.par()
  claim (result == :unsolved) == not (unaided.fewest.has(title) or helped.fewest.has(title))
  claim (result == :star) == (unaided.fewest.get(title) is some(best) and best <= par)
  claim (result == :sprout)
    == (result != :star and helped.fewest.get(title) is some(best) and best <= par)

  if unaided.has_par(level) { return :star }
  if helped.has_par(level) { return :sprout }
  if unaided.fewest.has(level.title) or helped.fewest.has(level.title) {
    :solved
  } else {
    :unsolved
  }
}
