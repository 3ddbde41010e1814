import ./samples { mask_of }

test "a mask lists and counts each of its cells once, in order" (spots: List<Spot>) {
  listed = mask_of(spots).spots()
  expect listed == Set.of(spots).keys().sorted()
  expect mask_of(spots).count() == listed.size
}

test "an area is cut off at the edges of a square" {
  area = Area { left: 30, top: 31, right: 33, bottom: 32 }
  expect Mask.of_area(Square { band: 0, column: 0 }, area) == mask_of([1022, 1023])
  expect Mask.of_area(Square { band: 1, column: 1 }, area) == mask_of([0, 1])
  expect Mask.of_area(Square { band: 2, column: 1 }, area).is_empty()
}
