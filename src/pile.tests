import ./grid { Coordinate }
import ./samples { strip }

fn join_in(stored: [Frozen<Footprint>], patches: [PatchId], limit: PaddingLimit = 100) -> Pile {
  var joined = Pile(stored, limit)
  joined.join(Set.of(patches))
  joined
}

test "a join isn't lifted over a newer value" {
  stored = [strip(1, 1, 0, 9), strip(2, 2, 9, 12), strip(3, 3, 0, 4)]
  expect join_in(stored, [1, 3]) fails Refusal.hides_newer([2])
  expect join_in(stored, each([1, 2], [2, 3])).joins().size == 1
}

test "a patch in between is no obstacle if it shares no cell with the older member" {
  stored = [strip(1, 1, 0, 3), strip(2, 2, 4, 7), strip(3, 3, 6, 9)]
  expect join_in(stored, [1, 3]).footprints.map(each => each.patches) == [[2], [1, 3]]
}

test "a patch in between is no obstacle if the group has an even newer value for the cell" {
  stored = [strip(1, 1, 0, 9), strip(2, 2, 3, 4), strip(3, 3, 3, 4)]
  expect join_in(stored, [1, 3]).joins()[0].cell_count == 10
}

test "on one date, a later submission counts as newer" {
  stored = [strip(1, 1, 0, 9), strip(2, 1, 9, 9), strip(3, 1, 0, 4)]
  expect join_in(stored, [1, 3]) fails Refusal.hides_newer([2])
}

test "padding may reach the limit, and not pass it" {
  stored = [strip(1, 1, 0, 49), strip(2, 2, 75, 99)]
  expect join_in(stored, [1, 2], limit: 25).joins()[0].empty_count() == 25
  expect join_in(stored, [1, 2], limit: 24) fails Refusal.too_padded(25, 100, 24)
}

test "scattered patches need no padding, until a dense one joins them" {
  stored = [strip(1, 1, 0, 0, :scattered), strip(2, 2, 99, 99, :scattered), strip(3, 3, 5, 5)]
  expect join_in(stored, [1, 2], limit: 0).joins()[0].kind == :scattered
  expect join_in(stored, [1, 2, 3], limit: 96) fails Refusal.too_padded(97, 100, 96)
}

test "one patch isn't a group" {
  expect join_in([strip(1, 1, 0, 0)], [1, 1]) fails Refusal.too_few
}

test "a join takes just the chosen patches, and an earlier join whole" {
  stored = [1, 2, 3, 4, 5].map(id => strip(PatchId(id), id, Coordinate(id), Coordinate(id)))
  var joined = join_in(stored, [1, 3])
  joined.join(Set.of([3, 4]))
  expect joined.footprints.map(each => each.patches) == [[2], [1, 3, 4], [5]]
  expect [joined.footprints[0], joined.footprints[2]] == [stored[1], stored[4]]
}
