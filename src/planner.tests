import ./footprint { merge }
import ./grid { Coordinate }
import ./samples { dense_patch, rectangle, scattered_patch, strip }

fn groups(
  stored: [Frozen<Footprint>],
  limit: PaddingLimit = 25,
  read_cost: ReadCost = 1024,
) -> List<List<PatchId>> {
  var planned = Pile(stored, limit)
  consolidate(edit planned, read_cost)
  planned.joins().map(joined => joined.patches.sorted()).sorted()
}

test "neighbors are joined, and a distant patch between them in time is left alone" {
  expect groups([strip(1, 1, 0, 9), strip(2, 2, 500, 509), strip(3, 3, 10, 19)]) == [[1, 3]]
}

test "a join has to save enough reads to pay for its empty cells" {
  // The join saves a file and a tile, and adds ten empty cells.
  stored = [strip(1, 1, 0, 9), strip(2, 2, 20, 29)]
  expect groups(stored, limit: 50, read_cost: 5) == [[1, 2]]
  expect groups(stored, limit: 50, read_cost: 4).is_empty()
  expect groups(stored, limit: 33, read_cost: 5).is_empty()
}

test "a group is joined if it fills its rectangle, though no pair of it would" {
  stored = [
    strip(1, 1, 0, 0),
    strip(2, 2, 2, 2),
    strip(3, 3, 1, 1, :scattered),
    strip(4, 4, 90, 90),
  ]
  expect groups(stored, limit: 0) == [[1, 2, 3]]
}

test "two regions that were surveyed by turns are each joined" {
  bases = [strip(1, each(1, 30), 0, 99), strip(2, each(2, 29), 900, 999)]
  updates = [strip(3, 3, 5, 5), strip(4, 4, 905, 905), strip(5, 5, 90, 90), strip(6, 6, 990, 990)]
  expect groups(bases[..] + updates) == [[1, 3, 5], [2, 4, 6]]
}

test "a patch that can't be joined keeps apart those that it lies between" {
  (cell, bounds) = (strip(2, 2, 5, 5), Area { left: 5, top: 0, right: 999, bottom: 0 })
  holed = Footprint.of_patch(2, :dense, bounds, cell.newest, cell.squares) else panic("it fits")
  expect groups([strip(1, 1, 0, 9), Frozen.of(holed), strip(3, 3, 0, 0), strip(4, 4, 1, 1)])
    == [[3, 4]]
}

test "scattered patches are joined however far apart they are" {
  stored = [strip(1, 1, 0, 0, :scattered), strip(2, 2, 999_999_999, 999_999_999, :scattered)]
  expect groups(stored, limit: 0, read_cost: 0) == [[1, 2]]
}

test "a cell that two members share only fills one slot" {
  // All three would fill 20 of 30 slots.
  stored = [strip(1, 1, 0, 9), strip(2, 2, 1, 10), strip(3, 3, 21, 29)]
  expect groups(stored, limit: 33) == [[1, 2]]
  expect groups(stored, limit: 34) == [[1, 2, 3]]
}

const plot_width = 6400

// Plots of 200 tiles, in no order. Each has an empty stretch three times its width beside it.
fn plots(count: Int) -> List<Frozen<Footprint>> {
  List.filled_by(count, at => {
    left = at * 7919 % count * 4 * plot_width
    strip(PatchId(at + 1), 10, Coordinate(left), Coordinate(left + plot_width - 1))
  })
}

// This takes seconds. Going through all the later plots' tiles for each plot runs out of time.
test "many plots that aren't worth joining are quickly left alone" {
  expect groups(plots(1000), limit: 100).is_empty()
}

test "nor does it take long if cells elsewhere make it look as if the plots could fill their gaps" {
  elsewhere = strip(1001, each(1, 20), 900_000_000, 902_000_000)
  expect groups(plots(1000) + [elsewhere], limit: 70).is_empty()
}

test "nor if each plot has been surveyed twice" {
  set_time_limit(120s)
  again = plots(1000).map(plot => {
    strip(plot.patches[0] + 1000, 20, plot.bounds.left, plot.bounds.right)
  })

  pairs = groups(plots(1000) + again, limit: 70)
  expect pairs.size == 1000 and pairs.all(pair => pair.size == 2 and pair[1] == pair[0] + 1000)
}

fn numbers(first: Int, last: Int) -> List<PatchId> {
  List.filled_by(last - first + 1, at => PatchId(first + at))
}

test "a plot that's surveyed daily is quickly joined, though its first survey can't be" {
  plot = rectangle(0, 0, 300, 300)
  stored = [dense_patch(1, plot), scattered_patch(2, [(0, 0), (4000, 4000)])]
    + numbers(3, 3002).map(id => dense_patch(id, plot, :corner))
  expect groups(stored) == [numbers(3, 3002)]
}

test "many plots are quickly joined to the district's survey, though the later ones can't be" {
  small =
    numbers(1, 4000).map(id => dense_patch(id, rectangle(id % 64 * 150, id / 64 * 150, 10, 10)))
  later = [
    dense_patch(4001, rectangle(0, 0, 10_000, 10_000)),
    scattered_patch(4002, [(500, 500), (10_050, 10_050)]),
    dense_patch(4003, rectangle(20, 20, 1, 1)),
  ]

  expect groups(small + later) == [numbers(1, 4001)]
}

test "daily surveys of a plot that's half dots are quickly left alone" {
  plot = rectangle(0, 0, 320, 320)
  expect groups(numbers(1, 3650).map(id => dense_patch(id, plot, :upper_right))).is_empty()
}

// README.md's rule, worked out from the join itself and not from a Tally.
fn is_worth_joining(group: [Frozen<Footprint>], limit: Int, read_cost: Int) -> Bool {
  joined = merge(group)
  reads_saved = group.sum(member => 1 + member.squares.size) - (1 + joined.squares.size)
  added = joined.empty_count() - group.sum(member => member.empty_count())
  reads_saved * read_cost >= added and 100 * joined.empty_count() <= limit * joined.slot_count()
}

// Strips start at one of a few places, which span two tiles, so they often fill each other's gaps.
type Few = Int where 0 <= it < 8
type Width = Int where 1 <= it <= 2

fn strips_of(drawn: [(Few, Width, Kind)]) -> List<Frozen<Footprint>> {
  List.filled_by(drawn.size, at => {
    (place, width, kind) = drawn[at]
    strip(PatchId(at + 1), 1, 8 * place, 8 * (place + width) - 1, kind)
  })
}

test "what's remembered of earlier runs never changes a seed's best run" (
  drawn: List<(Few, Width, Kind)>,
  limit: PaddingLimit,
) {
  stored = strips_of(drawn)
  terms = Terms { limit, read_cost: each(0, 4, 1024), total_cells: 64 }
  var earlier = EarlierRuns()
  for at, seed in stored {
    var nothing = EarlierRuns()
    expect best_run(seed, stored[at + 1..], terms, edit earlier)
      == best_run(seed, stored[at + 1..], terms, edit nothing)
  }
}

test "each join is worth making, and no unbroken run that's worth joining is left" (
  drawn: List<(Few, Width, Kind)>,
) {
  stored = strips_of(drawn)
  (limit, read_cost) = each((0, 1024), (25, 1024), (50, 4), (100, 2))
  var planned = Pile(stored, PaddingLimit(limit))
  consolidate(edit planned, ReadCost(read_cost))
  for joined in planned.joins() {
    expect is_worth_joining(joined.patches.map(id => stored[id - 1]), limit, read_cost)
  }

  left = planned.footprints
  for first in 0..left.size {
    for last in first + 1..left.size {
      expect not is_worth_joining(left[first..=last], limit, read_cost)
    }
  }
}
