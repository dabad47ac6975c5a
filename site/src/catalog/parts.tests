test "a slot lists only its own parts" {
  slot = each(Slot.all)
  expect slot.parts().all(part => part.slot() == slot)
}

test "no two parts have the same title" {
  titles = Slot.all.flat_map(slot => slot.parts()).map(part => part.title())
  expect titles.size == 102
  expect Set.of(titles).size == titles.size
}

test "sprockets are listed smallest first" (crankset: Crankset, cassette: Cassette) {
  expect crankset.rings == crankset.rings.sorted()
  expect cassette.cogs == cassette.cogs.sorted()
}

test "a title gives the teeth that its part has" (crankset: Crankset, cassette: Cassette) {
  expect crankset.title.ends_with(crankset.rings.reversed().map(ring => "{ring}").join("/"))
  expect cassette.title.ends_with("{cassette.smallest()}–{cassette.largest()}")
}
