// Picks the groups of patches that are worth joining. It only proposes them, and the Pile decides
// whether they're allowed, so a mistake here can miss a join but can't break a rule.
import ./footprint { Footprint, joined_kind, slot_count }
import ./grid { Area, Square }
import ./layers { PatchId, cells_of }
import ./mask { Mask }
import ./patch { Kind }
import ./pile { PaddingLimit, Pile, holds_the_same, is_within_limit, shows_the_same }

// How many empty cells it's worth storing to save one read.
pub type ReadCost = u32

// The ways to build a group around one patch, the seed.
type Strategy =
  | nested   // all that lie inside the seed's rectangle
  | fitting  // each newer patch that's an improvement by itself
  | run      // the best unbroken run of newer patches, whose later ones may fill the gaps

// Makes joins until it finds no more that are worth making.
pub fn consolidate(edit pile: Pile, read_cost: ReadCost) {
  claim pile.limit == old pile.limit
  claim holds_the_same(pile.footprints, old pile.footprints)
  claim shows_the_same(pile.footprints, old pile.footprints)

  terms = Terms {
    limit: pile.limit,
    read_cost,
    total_cells: pile.footprints.sum(each => each.cell_count),
  }

  loop {
    size_before = pile.footprints.size
    for strategy in Strategy.all { try_each_seed(edit pile, strategy, terms) }
    if pile.footprints.size == size_before { return }
  }
}

data Terms { limit: PaddingLimit, read_cost: ReadCost, total_cells: Int }

fn try_each_seed(edit pile: Pile, strategy: Strategy, terms: Terms) {
  var at = 0, earlier = EarlierRuns()
  while at < pile.footprints.size {
    seed = pile.footprints[at]
    proposal = match strategy {
      :nested => nested_group(seed, pile.footprints, terms)
      :fitting => fitting_group(seed, pile.footprints[at + 1..], terms)
      :run => best_run(seed, pile.footprints[at + 1..], terms, edit earlier)
    }

    // After a join, another patch has moved into the seed's position.
    was_joined = proposal is some(patches) and is_accepted(edit pile, patches)
    if not was_joined { at += 1 }
  }
}

fn is_accepted(edit pile: Pile, patches: [PatchId]) -> Bool {
  pile.join(Set.of(patches)) catch :hides_newer(_) { return false }
  true
}

fn nested_group(seed: Footprint, all: [Frozen<Footprint>], terms: Terms) -> List<PatchId>? {
  if seed.kind is :scattered { return none }

  var draft = Draft(seed)
  for other in all {
    if other.newest != seed.newest and seed.bounds.contains(other.bounds) { draft.add(other) }
  }

  if draft.tally.is_worthwhile(terms) { draft.patches } else { none }
}

fn fitting_group(seed: Footprint, newer: [Frozen<Footprint>], terms: Terms) -> List<PatchId>? {
  var draft = Draft(seed)
  for other in newer {
    if draft.is_improved_by(other, terms) {
      draft.add(other)
    } else if draft.overlaps(other) {
      break  // Any more members would lift the group over this patch's newer values.
    }
  }

  if draft.tally.is_worthwhile(terms) { draft.patches } else { none }
}

// For each patch, the latest run that was tallied as far as that patch. Seeds are taken oldest
// first, so a later seed's run to the same patch has no more cells, and saves no more reads.
type EarlierRuns = Map<PatchId, Tally>

fn best_run(
  seed: Footprint,
  newer: [Frozen<Footprint>],
  terms: Terms,
  edit earlier: EarlierRuns,
) -> List<PatchId>? {
  var draft = Draft(seed), best_worth = i128(0), best_size: Size? = none
  for other in newer[..hopeful_count(seed, newer, terms, earlier)] {
    draft.add(other)
    earlier[other.patches[0]] = draft.tally
    if draft.tally.is_worthwhile(terms) and draft.tally.worth(terms) >= best_worth {
      best_worth = draft.tally.worth(terms)
      best_size = draft.patches.size
    }
  }

  copy draft.patches[..try best_size]
}

// Returns how many of the newer patches a worthwhile run may take in. It looks at none of their
// tiles, or every seed would go through all the tiles above it.
fn hopeful_count(
  seed: Footprint,
  newer: [Frozen<Footprint>],
  terms: Terms,
  earlier: EarlierRuns,
) -> Size {
  var tally = Tally(seed), count: Size = 0
  for at, other in newer {
    if not tally.could_fit(other, terms.total_cells, terms) { break }
    tally = tally.beside(other)
    if earlier.get(other.patches[0]) is some(most) {
      at_best = Tally { ..tally, cell_count: most.cell_count, reads_saved: most.reads_saved }
      if not at_best.is_worthwhile(terms) { continue }
    }

    count = at + 1
  }

  count
}

// What joining a group would give, and what it would cost.
data Tally {
  kind: Kind,
  bounds: Area,
  cell_count: Int,
  reads_saved: Int,    // one for each file and each tile that the join does away with
  empty_before: i128,  // in the members
}

fn Tally.new(seed: Footprint) -> Tally {
  Tally {
    kind: seed.kind,
    bounds: seed.bounds,
    cell_count: seed.cell_count,
    reads_saved: 0,
    empty_before: seed.empty_count(),
  }
}

// Adds a patch as if it shared no square with the group.
fn Tally.beside(self, other: Footprint) -> Tally {
  Tally {
    kind: joined_kind(@kind, other.kind),
    bounds: @bounds.around(other.bounds),
    cell_count: @cell_count + other.cell_count,
    reads_saved: @reads_saved + 1,
    empty_before: @empty_before + other.empty_count(),
  }
}

// A quick test of the padding, for a group that would have at most `most_cells` cells.
fn Tally.could_fit(self, other: Footprint, most_cells: Int, terms: Terms) -> Bool {
  slots = slot_count(joined_kind(@kind, other.kind), @bounds.around(other.bounds), most_cells)
  is_within_limit(slots, most_cells, terms.limit)
}

fn Tally.slot_count(self) -> Int { slot_count(@kind, @bounds, @cell_count) }

// In cells: the value of the reads that are saved, less the empty space that's added.
fn Tally.worth(self, terms: Terms) -> i128 {
  i128(@reads_saved) * terms.read_cost - (@slot_count() - @cell_count - @empty_before)
}

fn Tally.is_worthwhile(self, terms: Terms) -> Bool {
  @reads_saved > 0
    and @worth(terms) >= 0
    and is_within_limit(@slot_count(), @cell_count, terms.limit)
}

// A group that's being built. Adding a patch takes time for that patch's tiles alone.
type Draft { patches: List<PatchId>, cells: Map<Square, Mask>, tally: Tally }

fn Draft.new(seed: Footprint) -> Draft {
  var cells = Map<Square, Mask>()
  for square, layers in seed.squares { cells[square] = cells_of(layers) }
  Draft { patches: seed.patches, cells, tally: Tally(seed) }
}

fn Draft.tally_with(self, other: Footprint) -> Tally {
  var tally = @tally.beside(other)
  for square, layers in other.squares {
    both = @cells.get(square) else continue
    tally.cell_count -= both.intersection(cells_of(layers)).count()
    tally.reads_saved += 1
  }

  tally
}

fn Draft.add(edit self, other: Footprint) {
  @tally = @tally_with(other)
  @patches.extend(other.patches)
  for square, layers in other.squares {
    edit cells = @cells.get_or_insert(square, Mask.empty())
    cells = cells.union(cells_of(layers))
  }
}

fn Draft.is_improved_by(self, other: Footprint, terms: Terms) -> Bool {
  if not @tally.could_fit(other, @tally.cell_count + other.cell_count, terms) { return false }
  tally = @tally_with(other)
  tally.is_worthwhile(terms) and tally.worth(terms) >= @tally.worth(terms)
}

fn Draft.overlaps(self, other: Footprint) -> Bool {
  if @tally.bounds.overlap(other.bounds) is none { return false }

  // Either may be far larger than the other, so this goes through the smaller.
  if @cells.size <= other.squares.size {
    @cells.any((square, _) => @overlaps_in(square, other))
  } else {
    other.squares.any((square, _) => @overlaps_in(square, other))
  }
}

fn Draft.overlaps_in(self, square: Square, other: Footprint) -> Bool {
  @cells.get(square) is some(cells)
    and other.squares.get(square) is some(layers)
    and cells.overlaps(cells_of(layers))
}
