// Picks the groups of patches that are worth joining. It tries them out in a Sketch, and the Pile
// then decides whether they're allowed. So a mistake here can't break a rule. But it can miss a
// join, and if it proposes one that the Pile refuses, the whole consolidation fails with that
// refusal.
//
// Three memories save going through the same tiles for each seed. They only rule out groups that
// would have been turned down anyway.
// - CountedAreas rules out a nested group that's too sparse, and lasts for the whole consolidation.
// - EarlierRuns rules out a run that isn't worthwhile, and lasts for one pass over the seeds.
// - The Sketch's `obstacles` rule out a group that hides a newer value. They last as long as it
//   does, and are checked each time they're used.
import ./footprint { Footprint, joined_kind, slot_count }
import ./grid { Area, Square }
import ./layers { PatchId, cells_of }
import ./mask { Mask }
import ./patch { Kind }
import ./pile { PaddingLimit, Pile, holds_the_same, is_within_limit, shows_the_same }
import ./sketch { Sketch }

// How many empty cells it's worth storing to save one read.
pub type ReadCost = u32

// The ways to build a group around one patch, the seed.
type Strategy =
  | nested   // all that lie inside the seed's rectangle
  | fitting  // each newer patch that's an improvement by itself
  | run      // the best unbroken run of newer patches, whose later ones may fill the gaps

// Makes joins until it finds no more that are worth making.
pub fn consolidate(edit pile: Pile, read_cost: ReadCost) {
  claim pile.limit == old pile.limit
  claim holds_the_same(pile.footprints, old pile.footprints)
  claim shows_the_same(pile.footprints, old pile.footprints)

  terms = Terms {
    limit: pile.limit,
    read_cost,
    total_cells: pile.footprints.sum(each => each.cell_count),
  }

  // The newest is joined first. Otherwise a group could be refused for lying over a patch that's
  // going to be lifted above it, by a join of its own.
  for patches in choose_groups(Sketch(pile.footprints), terms) { pile.join(Set.of(patches)) }
}

data Terms { limit: PaddingLimit, read_cost: ReadCost, total_cells: Int }

fn choose_groups(take sketch: Sketch, terms: Terms) -> List<List<PatchId>> {
  var counted = CountedAreas {}
  loop {
    size_before = sketch.footprints.size
    for strategy in Strategy.all { try_each_seed(edit sketch, strategy, terms, edit counted) }
    if sketch.footprints.size == size_before { return sketch.joins() }
  }
}

fn try_each_seed(
  edit sketch: Sketch,
  strategy: Strategy,
  terms: Terms,
  edit counted: CountedAreas,
) {
  var at = 0, earlier = EarlierRuns {}
  while at < sketch.footprints.size {
    seed = sketch.footprints[at]
    proposal = match strategy {
      :nested => nested_group(seed, sketch, terms, edit counted)
      :fitting => fitting_group(seed, sketch.footprints[at + 1..], terms)
      :run => best_run(seed, sketch.footprints[at + 1..], terms, edit earlier)
    }

    // After a join, another patch has moved into the seed's position.
    was_joined = proposal is some(patches) and sketch.join(Set.of(patches))
    if not was_joined { at += 1 }
  }
}

// The most cells that the patches inside an area have between them. A join is only inside an area
// if its members were, and it adds no cell, so a count stays true whatever is joined later.
type CountedAreas { most_cells: Map<Area, Int> = Map() }

// A group that's turned down leaves two counts. Its own rectangle's is exact, but only serves seeds
// with just that rectangle. Surveys of one plot may differ a little in their rectangles, but mostly
// not in their squares, so those are counted too. That count can't serve alone, since it may take
// in enough of the neighbors' cells to rule nothing out.
fn CountedAreas.remember(edit self, group: Tally, sketch: Sketch) {
  @most_cells[group.bounds] = group.cell_count
  widened = group.bounds.whole_squares()
  if not @most_cells.has(widened) {
    @most_cells[widened] = Candidate.of(sketch.inside(widened)).tally.cell_count
  }
}

// Says that the patches inside the seed's rectangle are known to leave too much of it empty.
fn CountedAreas.rules_out(self, seed: Footprint, limit: PaddingLimit) -> Bool {
  [seed.bounds, seed.bounds.whole_squares()].any(area => {
    @most_cells.get(area) is some(most) and not is_within_limit(seed.slot_count(), most, limit)
  })
}

fn nested_group(
  seed: Footprint,
  sketch: Sketch,
  terms: Terms,
  edit counted: CountedAreas,
) -> List<PatchId>? {
  if seed.kind is :scattered or counted.rules_out(seed, terms.limit) { return none }

  group = sketch.inside(seed.bounds)
  if group.size < 2 or sketch.is_known_to_hide(group) { return none }

  candidate = Candidate.of(group)
  if candidate.tally.is_worthwhile(terms) { return candidate.patches }

  counted.remember(candidate.tally, sketch)
  none
}

fn fitting_group(
  seed: Frozen<Footprint>,
  newer: [Frozen<Footprint>],
  terms: Terms,
) -> List<PatchId>? {
  var candidate = Candidate(seed)
  for other in newer {
    if candidate.is_improved_by(other, terms) {
      candidate.add(other)
    } else if candidate.overlaps(other) {
      break  // Any more members would lift the group over this patch's newer values.
    }
  }

  if candidate.tally.is_worthwhile(terms) { candidate.patches } else { none }
}

// By a footprint's id, the latest run that was tallied as far as that footprint. Seeds are taken
// oldest first, so a later seed's run to the same one has no more cells, and saves no more reads.
//
// That's still so after a run is joined, since the join takes its seed's position, and so ends no
// later run. It isn't so in the next pass, which starts again from the oldest seed.
type EarlierRuns { ending_at: Map<PatchId, Tally> = Map() }

fn EarlierRuns.remember(edit self, last: Footprint, run: Tally) { @ending_at[last.id()] = run }

// Says that this run wouldn't be worthwhile, even with all the cells and savings of the earlier
// one.
fn EarlierRuns.rules_out(self, last: Footprint, run: Tally, terms: Terms) -> Bool {
  most = @ending_at.get(last.id()) else return false
  at_best = Tally { ..run, cell_count: most.cell_count, reads_saved: most.reads_saved }
  not at_best.is_worthwhile(terms)
}

fn best_run(
  seed: Frozen<Footprint>,
  newer: [Frozen<Footprint>],
  terms: Terms,
  edit earlier: EarlierRuns,
) -> List<PatchId>? {
  var candidate = Candidate(seed), best_worth = i128(0), best_size: Size? = none
  for other in newer[..hopeful_count(seed, newer, terms, earlier)] {
    candidate.add(other)
    earlier.remember(other, candidate.tally)
    if candidate.tally.is_worthwhile(terms) and candidate.tally.worth(terms) >= best_worth {
      best_worth = candidate.tally.worth(terms)
      best_size = candidate.patches.size
    }
  }

  copy candidate.patches[..try best_size]
}

// Returns how many of the newer patches a worthwhile run may take in. It looks at none of their
// tiles, or every seed would go through all the tiles above it.
fn hopeful_count(
  seed: Footprint,
  newer: [Frozen<Footprint>],
  terms: Terms,
  earlier: EarlierRuns,
) -> Size {
  var tally = Tally(seed), count: Size = 0
  for at, other in newer {
    if not tally.could_fit(other, terms.total_cells, terms) { break }
    tally = tally.beside(other)
    if not earlier.rules_out(other, tally, terms) { count = at + 1 }
  }

  count
}

// What joining a group would give, and what it would cost.
data Tally {
  kind: Kind,
  bounds: Area,
  cell_count: Int,
  reads_saved: Int,    // one for each file and each tile that the join does away with
  empty_before: i128,  // in the members
}

fn Tally.new(seed: Footprint) -> Tally {
  Tally {
    kind: seed.kind,
    bounds: seed.bounds,
    cell_count: seed.cell_count,
    reads_saved: 0,
    empty_before: seed.empty_count(),
  }
}

// Adds a patch as if it shared no square with the group.
fn Tally.beside(self, other: Footprint) -> Tally {
  Tally {
    kind: joined_kind(@kind, other.kind),
    bounds: @bounds.around(other.bounds),
    cell_count: @cell_count + other.cell_count,
    reads_saved: @reads_saved + 1,
    empty_before: @empty_before + other.empty_count(),
  }
}

// A quick test of the padding, for a group that would have at most `most_cells` cells.
fn Tally.could_fit(self, other: Footprint, most_cells: Int, terms: Terms) -> Bool {
  slots = slot_count(joined_kind(@kind, other.kind), @bounds.around(other.bounds), most_cells)
  is_within_limit(slots, most_cells, terms.limit)
}

fn Tally.slot_count(self) -> Int { slot_count(@kind, @bounds, @cell_count) }

// In cells: the value of the reads that are saved, less the empty space that's added.
fn Tally.worth(self, terms: Terms) -> i128 {
  i128(@reads_saved) * terms.read_cost - (@slot_count() - @cell_count - @empty_before)
}

fn Tally.is_worthwhile(self, terms: Terms) -> Bool {
  @reads_saved > 0
    and @worth(terms) >= 0
    and is_within_limit(@slot_count(), @cell_count, terms.limit)
}

// A group that's being built up, to see if it's worth joining. That takes no time for the tiles of
// its largest member.
type Candidate {
  patches: List<PatchId>,
  largest: Frozen<Footprint>,
  rest: Map<Square, Mask> = Map(),  // the other members' cells
  tally: Tally,
}

fn Candidate.new(seed: Frozen<Footprint>) -> Candidate {
  Candidate { patches: seed.patches, largest: seed, tally: Tally(seed) }
}

fn Candidate.of(group: [Frozen<Footprint>]) -> Candidate {
  var candidate = Candidate(group[0])
  for other in group[1..] { candidate.add(other) }
  candidate
}

// Returns none unless the group has a tile in this square.
fn Candidate.cells_in(self, square: Square) -> Mask? {
  layers = @largest.squares.get(square) else return @rest.get(square)
  cells_of(layers).union(@rest.get(square) else Mask.empty())
}

// Goes through the squares where both have a tile, until `test` accepts the cells that both have in
// one. Either may be far larger than the other, so this follows the tiles of the smaller.
fn Candidate.any_shared_square(self, other: Footprint, test: fn(Mask) -> Bool) -> Bool {
  if @largest.squares.size + @rest.size >= other.squares.size {
    return other.squares.any(
      (square, _) => @shared_cells(square, other) is some(both) and test(both)
    )
  }

  @largest.squares.any((square, _) => @shared_cells(square, other) is some(both) and test(both))
    or @rest.any((square, _) => {
      not @largest.squares.has(square) and @shared_cells(square, other) is some(both) and test(both)
    })
}

// Returns none unless both have a tile in this square.
fn Candidate.shared_cells(self, square: Square, other: Footprint) -> Mask? {
  cells = try @cells_in(square)
  cells.intersection(cells_of(try other.squares.get(square)))
}

fn Candidate.overlaps(self, other: Footprint) -> Bool {
  @tally.bounds.overlap(other.bounds) is not none
    and @any_shared_square(other, both => not both.is_empty())
}

fn Candidate.tally_with(self, other: Footprint) -> Tally {
  var tally = @tally.beside(other)
  _ = @any_shared_square(other, both => {
    tally.cell_count -= both.count()
    tally.reads_saved += 1
    false  // Every square has to be counted.
  })

  tally
}

fn Candidate.add(edit self, other: Frozen<Footprint>) {
  @tally = @tally_with(other)
  @patches.extend(other.patches)
  is_largest = other.squares.size > @largest.squares.size
  smaller = if is_largest { replace(edit @largest, other) } else { other }
  for square, layers in smaller.squares {
    edit cells = @rest.get_or_insert(square, Mask.empty())
    cells = cells.union(cells_of(layers))
  }
}

fn Candidate.is_improved_by(self, other: Footprint, terms: Terms) -> Bool {
  if not @tally.could_fit(other, @tally.cell_count + other.cell_count, terms) { return false }
  tally = @tally_with(other)
  tally.is_worthwhile(terms) and tally.worth(terms) >= @tally.worth(terms)
}
