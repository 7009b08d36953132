// How well a player has done at each level.
import json { Json }

import ./level { Level }

pub table Award | label: Str {
  unsolved      | "not solved"
  solved        | "solved"
  star          | "solved in par"
}

// The fewest hedges that have solved each level, by its title.
pub data Record { fewest: Map<Text, Int> = Map() }
pub Record is Json

pub fn Record.add(edit self, title: Str, hedges: Int) {
  claim @fewest.get(title) is some(fewest) and fewest <= hedges

  // Playing again never costs a player what they've earned.
  claim every other, before in old @fewest { @fewest.get(other) is some(now) and now <= before }

  // Nor does it give them what they haven't: each entry is this very win, or was there already.
  claim every other, now in @fewest {
    (other == title and now == hedges) or (old @fewest).get(other) == now
  }

  @fewest[title] = min(hedges, @fewest.get(title) else hedges)
}

pub fn Record.award(self, level: Level) -> Award {
  claim (result == :unsolved) == not @fewest.has(level.title)
  claim (result == :star) == (@fewest.get(level.title) is some(best) and best <= level.par())

  fewest = @fewest.get(level.title) else return :unsolved
  if fewest <= level.par() { :star } else { :solved }
}
