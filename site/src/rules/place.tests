test "every place can be read back from its address" (place: Place) {
  expect Place.read(place.slug()) == place
}

test "an address that names no place is refused" {
  expect Place.read(
    each("", "-", "-1", "0", "21", "calm", "calm-", "calm--4", "foggy-4", "calm-99999999999")
  ) is none
}
