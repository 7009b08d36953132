// Sets of islanders.
import ./island { Islander, Population, world_limit }

// A group has a bit set for each member, so a world is also the group of its blue-eyed islanders.
pub type Group = Int where 0 <= it < 64

pub spec fn is_in(who: Islander, group: Group) -> Bool {
  opaque

  ((group >> who) & 1) == 1
}

pub spec fn is_within(inner: Group, outer: Group) -> Bool {
  every who: Islander {
    if is_in(who, inner) { is_in(who, outer) }
  }
}

pub spec fn headcount(group: Group) -> Int {
  opaque

  claim 0 <= result <= 6

  Int(is_in(0, group))
    + Int(is_in(1, group))
    + Int(is_in(2, group))
    + Int(is_in(3, group))
    + Int(is_in(4, group))
    + Int(is_in(5, group))
}

pub spec fn group_where(is_member: fn(Islander) -> Bool) -> Group {
  opaque

  claim every who: Islander { is_in(who, result) == is_member(who) }

  group_of(is_member(0), is_member(1), is_member(2), is_member(3), is_member(4), is_member(5))
}

spec fn group_of(ada: Bool, bo: Bool, cy: Bool, dot: Bool, eli: Bool, fay: Bool) -> Group {
  opaque

  claim is_in(0, result) == ada and is_in(1, result) == bo and is_in(2, result) == cy
  claim is_in(3, result) == dot and is_in(4, result) == eli and is_in(5, result) == fay

  Int(ada) + 2 * Int(bo) + 4 * Int(cy) + 8 * Int(dot) + 16 * Int(eli) + 32 * Int(fay)
}

pub fn only(member: Islander) -> Group {
  claim every who: Islander { is_in(who, result) == (who == member) }

  1 << member
}

pub fn either(a: Group, b: Group) -> Group {
  claim every who: Islander { is_in(who, result) == (is_in(who, a) or is_in(who, b)) }

  a | b
}

pub fn both(a: Group, b: Group) -> Group {
  claim every who: Islander { is_in(who, result) == (is_in(who, a) and is_in(who, b)) }

  a & b
}

pub fn has(group: Group, who: Islander) -> Bool {
  claim result == is_in(who, group)

  ((group >> who) & 1) == 1
}

pub fn size(group: Group) -> Int {
  claim result == headcount(group)

  group.count_ones()
}

pub proof fn only_zero_is_empty(group: Group) {
  claim (group == 0) == every who: Islander { not is_in(who, group) }
  claim (group == 0) == (headcount(group) == 0)
}

pub proof fn fits_island(group: Group, population: Population) {
  claim (group < world_limit(population)) == every who: Islander {
    if is_in(who, group) { who < population }
  }

  claim if group < world_limit(population) { headcount(group) <= population }
}

pub proof fn part_is_smaller(inner: Group, outer: Group) {
  require is_within(inner, outer)
  claim inner == outer or headcount(inner) < headcount(outer)
}

pub proof fn one_more(smaller: Group, larger: Group, newcomer: Islander) {
  require every who: Islander {
    if is_in(who, larger) { who == newcomer or is_in(who, smaller) }
  }

  claim headcount(larger) <= headcount(smaller) + 1
}
