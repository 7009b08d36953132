test "every place can be read back from its address, but for a gift with nothing to solve" (
  place: Place,
) {
  found = Place.read(place.slug())

  if place is :gift(sent) and not sent.needs_planting() {
    expect found is none
  } else if place is :gift(sent) and found is some(:gift(received)) {
    // A link doesn't keep the order of a design's hedges, or any that don't fit its island.
    expect (received.population, received.world) == (sent.population, sent.world)
    expect Set.of(received.hedges) == Set.of(sent.garden().planted)
  } else {
    expect found == place
  }
}

test "an address that names no place is refused" {
  expect Place.read(
    each("", "-", "-1", "0", "21", "calm", "calm-", "calm--4", "foggy-4", "calm-99999999999")
  ) is none
}

test "a gift is refused unless it's a real island" {
  expect Place.read("gift-{0b11_000001_010}") is not none
  no_blue_eyes = 0b11_000000_010
  eyes_of_a_stranger = 0b11_000100_010
  seven_people = 0b11_000001_111
  too_many_plots = 0b111_000001_010
  expect Place.read(
    "gift-{each(no_blue_eyes, eyes_of_a_stranger, seven_people, too_many_plots, -502)}"
  ) is none
}
