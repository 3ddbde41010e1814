import ./grid { Spot }
import ./samples { covers_of }

test "a tile reads back the same, however it's padded" (cells: List<(Spot, Cover)>, padding: Mask) {
  var covers = no_covers()
  for (spot, cover) in cells { covers[spot] = cover }
  surveyed = Mask.of(cells.map(cell => cell.0))
  slots = surveyed.union(padding)
  expect decode_tile(encode_tile(covers, slots), slots, surveyed) == covers
}

test "a tile that disagrees with its page is refused" {
  slots = Mask.of([0, 1])
  encoded = encode_tile(covers_of(0, [0]), slots)
  expect encoded == [0, 0, 0xFF, 0xFF]
  expect decode_tile(encoded, slots, Mask.of([0, 1])) is none
  expect decode_tile(encoded, slots, Mask.of([0, 2])) is none
  expect decode_tile(encoded, slots, Mask.empty()) is none
  expect decode_tile(encoded[..2], slots, Mask.of([0])) is none
}
