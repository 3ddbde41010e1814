import ./samples { strip }

test "a cell that several members share is counted once" {
  expect merge([strip(1, 1, 0, 39), strip(2, 2, 30, 69), strip(3, 3, 31, 32)]).cell_count == 70
}

test "a patch with a cell outside its bounds has no footprint" {
  stored = strip(1, 1, 30, 33)
  bounds = each(Area { ..stored.bounds, left: 31 }, Area { ..stored.bounds, right: 32 })
  expect Footprint.of_patch(1, :dense, bounds, stored.newest, stored.squares) is none
}
