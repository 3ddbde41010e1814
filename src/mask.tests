test "a mask lists and counts each of its cells once, in order" (spots: List<Spot>) {
  listed = Mask.of(spots).spots()
  expect listed == Set.of(spots).keys().sorted()
  expect Mask.of(spots).count() == listed.size
}

test "an area is cut off at the edges of a square" {
  area = Area { left: 30, top: 31, right: 33, bottom: 32 }
  expect Mask.of_area(Square { band: 0, column: 0 }, area) == Mask.of([1022, 1023])
  expect Mask.of_area(Square { band: 1, column: 1 }, area) == Mask.of([0, 1])
  expect Mask.of_area(Square { band: 2, column: 1 }, area).is_empty()
}

test "a mask is the same after it's saved as a shape" (
  bitmap: Mask,
  spots: List<Spot>,
  area: Area,
) {
  block = Mask.of_area(Square.holding(area.left, area.top), area)
  expect block.shape() is :block(_, _, _, _)
  for mask in [bitmap, Mask.of(spots), block] { expect mask.shape().mask() == mask }
}
