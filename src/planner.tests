import ./footprint { merge }
import ./grid { Coordinate }
import ./samples { Dots, dense_patch, rectangle, scattered_patch, strip }

fn groups(
  stored: [Frozen<Footprint>],
  limit: PaddingLimit = 25,
  read_cost: ReadCost = 1024,
) -> List<List<PatchId>> {
  var planned = Pile(stored, limit)
  consolidate(edit planned, read_cost)
  planned.joins().map(joined => joined.patches.sorted()).sorted()
}

test "neighbors are joined, and a distant patch between them in time is left alone" {
  expect groups([strip(1, 1, 0, 9), strip(2, 2, 500, 509), strip(3, 3, 10, 19)]) == [[1, 3]]
}

test "a join has to save enough reads to pay for its empty cells" {
  // The join saves a file and a tile, and adds ten empty cells.
  stored = [strip(1, 1, 0, 9), strip(2, 2, 20, 29)]
  expect groups(stored, limit: 50, read_cost: 5) == [[1, 2]]
  expect groups(stored, limit: 50, read_cost: 4).is_empty()
  expect groups(stored, limit: 33, read_cost: 5).is_empty()
}

test "a group is joined if it fills its rectangle, though no pair of it would" {
  stored = [
    strip(1, 1, 0, 0),
    strip(2, 2, 2, 2),
    strip(3, 3, 1, 1, :scattered),
    strip(4, 4, 90, 90),
  ]
  expect groups(stored, limit: 0) == [[1, 2, 3]]
}

test "two regions that were surveyed by turns are each joined" {
  bases = [strip(1, each(1, 30), 0, 99), strip(2, each(2, 29), 900, 999)]
  updates = [strip(3, 3, 5, 5), strip(4, 4, 905, 905), strip(5, 5, 90, 90), strip(6, 6, 990, 990)]
  expect groups(bases[..] + updates) == [[1, 3, 5], [2, 4, 6]]
}

test "a patch that can't be joined keeps apart those that it lies between" {
  (cell, bounds) = (strip(2, 2, 5, 5), Area { left: 5, top: 0, right: 999, bottom: 0 })
  holed = Footprint.of_patch(2, :dense, bounds, cell.newest, cell.squares) else panic("it fits")
  expect groups([strip(1, 1, 0, 9), Frozen.of(holed), strip(3, 3, 0, 0), strip(4, 4, 1, 1)])
    == [[3, 4]]
}

test "scattered patches are joined however far apart they are" {
  stored = [strip(1, 1, 0, 0, :scattered), strip(2, 2, 999_999_999, 999_999_999, :scattered)]
  expect groups(stored, limit: 0, read_cost: 0) == [[1, 2]]
}

test "a cell that two members share only fills one slot" {
  // All three would fill 20 of 30 slots.
  stored = [strip(1, 1, 0, 9), strip(2, 2, 1, 10), strip(3, 3, 21, 29)]
  expect groups(stored, limit: 33) == [[1, 2]]
  expect groups(stored, limit: 34) == [[1, 2, 3]]
}

const plot_width = 6400

// Plots of 200 tiles, in no order. Each has an empty stretch three times its width beside it.
fn plots(count: Int) -> List<Frozen<Footprint>> {
  List.filled_by(count, at => {
    left = at * 7919 % count * 4 * plot_width
    strip(PatchId(at + 1), 10, Coordinate(left), Coordinate(left + plot_width - 1))
  })
}

// This takes seconds. Going through all the later plots' tiles for each plot runs out of time.
test "many plots that aren't worth joining are quickly left alone" {
  expect groups(plots(1000), limit: 100).is_empty()
}

test "many plots are quickly left alone, though cells elsewhere look as if they could fill the gaps" {
  elsewhere = strip(1001, each(1, 20), 900_000_000, 902_000_000)
  expect groups(plots(1000) + [elsewhere], limit: 70).is_empty()
}

test "many plots that were each surveyed twice are quickly joined in pairs" {
  set_time_limit(120s)
  again = plots(1000).map(plot => {
    strip(plot.patches[0] + 1000, 20, plot.bounds.left, plot.bounds.right)
  })

  pairs = groups(plots(1000) + again, limit: 70)
  expect pairs.size == 1000 and pairs.all(pair => pair.size == 2 and pair[1] == pair[0] + 1000)
}

fn numbers(first: Int, last: Int) -> List<PatchId> {
  List.filled_by(last - first + 1, at => PatchId(first + at))
}

test "a plot that's surveyed daily is quickly joined, though its first survey can't be" {
  plot = rectangle(0, 0, 300, 300)
  stored = [dense_patch(1, plot), scattered_patch(2, [(0, 0), (4000, 4000)])]
    + numbers(3, 3002).map(id => dense_patch(id, plot, :corner))
  expect groups(stored) == [numbers(3, 3002)]
}

test "many plots are quickly joined to the district's survey, though the later ones can't be" {
  small =
    numbers(1, 4000).map(id => dense_patch(id, rectangle(id % 64 * 150, id / 64 * 150, 10, 10)))
  later = [
    dense_patch(4001, rectangle(0, 0, 10_000, 10_000)),
    scattered_patch(4002, [(500, 500), (10_050, 10_050)]),
    dense_patch(4003, rectangle(20, 20, 1, 1)),
  ]

  expect groups(small + later) == [numbers(1, 4001)]
}

test "daily surveys of a plot that's half dots are quickly left alone" {
  plot = rectangle(0, 0, 320, 320)
  expect groups(numbers(1, 3650).map(id => dense_patch(id, plot, :upper_right))).is_empty()
}

// How a plot's rectangle changes from day to day.
type Outline = steady | uneven | growing | shrinking | two_plots

fn Outline.on(self, day: Int, days: Int) -> Area {
  match self {
    :steady => rectangle(0, 0, 640, 640)
    :uneven => rectangle(0, 0, 620 + day % 31, 620 + day % 29)
    :growing => rectangle(0, 0, 600 + 100 * day / days, 600 + 100 * (day + 1) / days)
    :shrinking => Outline.growing.on(days - day, days)
    :two_plots => rectangle(day % 2 * 2000, day % 2 * 2000, 640, 640)
  }
}

// The first survey is whole and can't be joined to the daily ones, which have dots. Now and then,
// two small plots elsewhere are worth joining.
fn resurveyed(days: Int, outline: Outline, dots: Dots) -> List<Frozen<Footprint>> {
  [dense_patch(1, rectangle(0, 0, 32, 32)), scattered_patch(2, [(0, 0), (9000, 9000)])]
    + numbers(3, days).map(id => {
      if id % 10 < 2 {
        return dense_patch(id, rectangle(100_000 + id / 10 * 5000, 0, 2, 2))
      }

      dense_patch(id, outline.on(id, days), dots)
    })
}

test "however a plot is resurveyed, no tile is gone through again for each survey" {
  _ = groups(resurveyed(1000, each(Outline.all), each(Dots.corner, Dots.upper_right)))
}

type PlotSurvey = small | large | scattered

// The district's survey comes after the plots', and can't be joined to the last two.
fn under_a_district(count: Int, plot: PlotSurvey, dots: Dots) -> List<Frozen<Footprint>> {
  row = count.isqrt() + 1
  side = 150 * row
  earlier = numbers(1, count).map(id => {
    (x, y) = (id % row * 150, id / row * 150)
    match plot {
      :small => dense_patch(id, rectangle(x, y, 10, 10))
      :large => dense_patch(id, rectangle(x, y, 100, 100))
      :scattered => scattered_patch(id, [(x, y), (x + 40, y + 40)])
    }
  })

  earlier + [
    dense_patch(PatchId(count + 1), rectangle(0, 0, side, side), dots),
    scattered_patch(PatchId(count + 2), [(20, 120), (9 * side, 9 * side)]),
    dense_patch(PatchId(count + 3), rectangle(20, 20, 1, 1)),
  ]
}

test "whatever lies under a district's survey, its tiles aren't gone through again for each plot" {
  stored = under_a_district(1500, each(PlotSurvey.all), each(Dots.nowhere, Dots.upper_right))
  _ = groups(stored, limit: each(25, 60))
}

// README.md's rules, worked out from the join itself and not from a Tally.
fn worth_of(group: [Frozen<Footprint>], read_cost: Int) -> Int {
  joined = merge(group)
  reads_saved = group.sum(member => 1 + member.squares.size) - (1 + joined.squares.size)
  reads_saved * read_cost - (joined.empty_count() - group.sum(member => member.empty_count()))
}

fn is_worth_joining(group: [Frozen<Footprint>], limit: Int, read_cost: Int) -> Bool {
  joined = merge(group)
  worth_of(group, read_cost) >= 0 and 100 * joined.empty_count() <= limit * joined.slot_count()
}

// Strips start at one of a few places, which span two tiles, so they often fill each other's gaps.
type Few = Int where 0 <= it < 8
type Width = Int where 1 <= it <= 2

fn strips_of(drawn: [(Few, Width, Kind)]) -> List<Frozen<Footprint>> {
  List.filled_by(drawn.size, at => {
    (place, width, kind) = drawn[at]
    strip(PatchId(at + 1), 1, 8 * place, 8 * (place + width) - 1, kind)
  })
}

test "what's remembered of earlier runs never changes a seed's best run" (
  drawn: List<(Few, Width, Kind)>,
  limit: PaddingLimit,
) {
  stored = strips_of(drawn)
  terms = Terms { limit, read_cost: each(0, 4, 1024), total_cells: 64 }
  var earlier = EarlierRuns {}
  for at, seed in stored {
    var nothing = EarlierRuns {}
    expect best_run(seed, stored[at + 1..], terms, edit earlier)
      == best_run(seed, stored[at + 1..], terms, edit nothing)
  }
}

test "each join is worth making, and no unbroken run that's worth joining is left" (
  drawn: List<(Few, Width, Kind)>,
) {
  stored = strips_of(drawn)
  (limit, read_cost) = each((0, 1024), (25, 1024), (50, 4), (100, 2))
  var planned = Pile(stored, PaddingLimit(limit))
  consolidate(edit planned, ReadCost(read_cost))
  for joined in planned.joins() {
    expect is_worth_joining(joined.patches.map(id => stored[id - 1]), limit, read_cost)
  }

  left = planned.footprints
  for first in 0..left.size {
    for last in first + 1..left.size {
      expect not is_worth_joining(left[first..=last], limit, read_cost)
    }
  }
}

// A slow and plain planner, which remembers nothing and puts each group to the Pile at once.
fn plain_groups(
  stored: [Frozen<Footprint>],
  limit: PaddingLimit,
  read_cost: ReadCost,
) -> List<List<PatchId>> {
  var planned = Pile(stored, limit), size_before = 0
  while planned.footprints.size != size_before {
    size_before = planned.footprints.size
    for strategy in Strategy.all {
      var at = 0
      while at < planned.footprints.size {
        group = plain_group(planned.footprints, at, strategy, limit, read_cost)
        if group.size < 2 or not is_worth_joining(group, limit, read_cost) {
          at += 1
          continue
        }

        planned.join(Set.of(group.flat_map(member => member.patches))) catch :hides_newer(_) {
          at += 1
        }
      }
    }
  }

  planned.joins().map(joined => joined.patches.sorted()).sorted()
}

fn plain_group(
  all: [Frozen<Footprint>],
  at: Size,
  strategy: Strategy,
  limit: Int,
  read_cost: Int,
) -> List<Frozen<Footprint>> {
  seed = all[at]
  var group: List<Frozen<Footprint>> = [seed]
  if strategy is :nested {
    return if seed.kind is :dense {
      all.filter(each => seed.bounds.contains(each.bounds))
    } else {
      group
    }
  }

  for last in at + 1..all.size {
    larger = if strategy is :run { copy all[at..=last] } else { group + [all[last]] }
    if is_worth_joining(larger, limit, read_cost)
        and worth_of(larger, read_cost) >= worth_of(group, read_cost) {
      group = larger
    } else if strategy is :fitting
        and merge(larger).cell_count < merge(group).cell_count + all[last].cell_count {
      break
    }
  }

  group
}

test "on small maps of those kinds, the groups are the plain planner's" {
  set_time_limit(120s)
  (dots, limit) = (each(Dots.corner, Dots.upper_right), each<PaddingLimit>(25, 60))
  maps = Outline.all.map(outline => resurveyed(12, outline, dots))
    + PlotSurvey.all.map(plot => under_a_district(8, plot, dots))
  for stored in maps {
    expect groups(stored, limit) == plain_groups(stored, limit, 1024)
  }
}

// Rectangles start at one of a few places, so they often nest, overlap and cross a tile's edge.
data Drawn { x: Few, y: Width, width: Few, height: Width, shape: Shape }

type Shape = whole | with_dots | two_corners

fn Drawn.patch(self, id: PatchId) -> Frozen<Footprint> {
  area = rectangle(8 * @x, 16 * @y, 8 * @width + 1, 16 * @height)
  match @shape {
    :whole => dense_patch(id, area)
    :with_dots => dense_patch(id, Area { ..area, left: min(area.left, area.top) }, :upper_right)
    :two_corners => scattered_patch(id, [(area.left, area.top), (area.right, area.bottom)])
  }
}

// A join that an earlier command saved, which may lie over a late report.
fn saved_join(members: [Frozen<Footprint>]) -> Frozen<Footprint> {
  joined = merge(members)
  stored =
    Footprint.of_patch(joined.patches[0], joined.kind, joined.bounds, joined.newest, joined.squares)
  Frozen.of(stored else panic("it's in its bounds"))
}

test "on any map, the groups are the plain planner's" (drawn: [(Drawn, Few); 12], count: Few) {
  // The patches that drew 0 have been joined already, and so have those that drew 1.
  surveys = numbers(1, 5 + count).map(id => (drawn[id - 1].0.patch(id), drawn[id - 1].1))
  stored = surveys
    .group_by(((survey, lot)) => if lot < 2 { -lot } else { survey.patches[0] })
    .map((_, members) => saved_join(members.map(((survey, _)) => survey)))

  (limit, read_cost) = each<(PaddingLimit, ReadCost)>((0, 1024), (25, 1024), (50, 40), (100, 0))
  expect groups(stored, limit, read_cost) == plain_groups(stored, limit, read_cost)
}
