// Which cells a patch has, and from which surveys. That's all it takes to judge a join.
import ./grid { Area, Spot, Square }
import ./layers {
  Layer, PatchId, Stamp, cells_of, count_cells, has_survey, is_surveyed, none_newer, surveyed_count,
  uncover,
}
import ./mask { Mask }
import ./patch { Kind }

pub type Footprint {
  pub readonly patches: List<PatchId>,  // more than one, for a join that hasn't been written yet
  pub readonly kind: Kind,
  pub readonly bounds: Area,
  pub readonly cell_count: Size,
  pub readonly newest: Stamp,  // gives its place in the pile
  pub readonly squares: Squares,
}
  // Together, these say that the padding is just the rest of the rectangle.
  claim @cell_count == @squares.values().sum(layers => surveyed_count(layers))
  claim lies_within(@squares, @bounds)

// Returns the footprint of a stored patch, or none if it has a cell outside its bounds.
pub fn Footprint.of_patch(
  id: PatchId,
  kind: Kind,
  bounds: Area,
  newest: Stamp,
  take squares: Squares,
) -> Footprint? {
  claim (result is not none) == lies_within(squares, bounds)
  claim if result is some(stored) {
    stored.patches == [id]
      and (stored.kind, stored.bounds, stored.newest) == (kind, bounds, newest)
      and identical(stored.squares, squares)
  }

  if not is_within(squares, bounds) { return none }
  Footprint { patches: [id], kind, bounds, cell_count: count_all(squares), newest, squares }
}

spec fn lies_within(squares: Squares, bounds: Area) -> Bool {
  every square: Square, spot: Spot, stamp: Stamp {
    if has_cell(squares, square, spot, stamp) { bounds.has(square.x(spot), square.y(spot)) }
  }
}

fn is_within(squares: Squares, bounds: Area) -> Bool {
  claim result == lies_within(squares, bounds)

  prove every square, layers in squares, layer in layers, spot: Spot {
    if layer.cells.has(spot) { has_cell(squares, square, spot, layer.stamp) }
  }

  squares.all((square, layers) => cells_of(layers).without(Mask.of_area(square, bounds)).is_empty())
}

fn count_all(squares: Squares) -> Size {
  claim result == squares.values().sum(layers => surveyed_count(layers))

  var cell_count: Size = 0
  for _, layers in squares { cell_count += count_cells(layers) }
  cell_count
}

// Tells the footprints of a pile apart, since each patch is in just one of them. A join keeps the
// id of one of its members, so what was remembered by an id may be about a part of what has it now.
pub fn Footprint.id(self) -> PatchId { @patches[0] }

pub fn Footprint.is_join(self) -> Bool { @patches.size > 1 }

// Returns the number of cells that the patch is laid out for, surveyed or not.
pub fn slot_count(kind: Kind, bounds: Area, cell_count: Int) -> Int {
  match kind {
    :dense => bounds.cell_count()
    :scattered => cell_count
  }
}

pub fn Footprint.slot_count(self) -> Int { slot_count(@kind, @bounds, @cell_count) }
pub fn Footprint.empty_count(self) -> Int { @slot_count() - @cell_count }

// A join is one dense rectangle, unless all of its members are scattered.
pub fn joined_kind(a: Kind, b: Kind) -> Kind {
  if a is :scattered { b } else { :dense }
}

pub type Squares = Map<Square, List<Layer>>

// Says that this survey has the cell.
pub spec fn has_cell(squares: Squares, square: Square, spot: Spot, stamp: Stamp) -> Bool {
  squares.get(square) is some(layers) and has_survey(layers, spot, stamp)
}

pub spec fn group_has(
  group: [Frozen<Footprint>],
  square: Square,
  spot: Spot,
  stamp: Stamp,
) -> Bool {
  any member in group { has_cell(member.squares, square, spot, stamp) }
}

// Says that this survey is the group's newest of the cell.
pub spec fn group_shows(
  group: [Frozen<Footprint>],
  square: Square,
  spot: Spot,
  stamp: Stamp,
) -> Bool {
  group_has(group, square, spot, stamp) and every other: Stamp {
    if group_has(group, square, spot, other) { other <= stamp }
  }
}

// Returns the footprint of the patch that the group would be joined into.
pub fn merge(group: [Frozen<Footprint>]) -> Footprint {
  require not group.is_empty()
  claim result.patches == group.flat_map(member => member.patches)
  claim every member in group {
    member.newest <= result.newest and result.bounds.contains(member.bounds)
  }

  // It's no higher in the pile, and no larger, than its members make it.
  claim any member in group { member.newest == result.newest }
  claim every area: Area {
    if every member in group { area.contains(member.bounds) } { area.contains(result.bounds) }
  }

  claim (result.kind is :scattered) == every member in group { member.kind is :scattered }

  // Each cell of the group is kept, with its newest survey and no other.
  claim every square: Square, spot: Spot, stamp: Stamp {
    has_cell(result.squares, square, spot, stamp) == group_shows(group, square, spot, stamp)
  }

  claim every square: Square, spot: Spot, stamp: Stamp {
    if group_has(group, square, spot, stamp) {
      any kept: Stamp { has_cell(result.squares, square, spot, kept) }
    }
  }

  var kind = group[0].kind, bounds = group[0].bounds, newest = group[0].newest
  for member in group {
    kind = joined_kind(kind, member.kind)
    bounds = bounds.around(member.bounds)
    newest = max(newest, member.newest)
  }

  squares = drop_buried(gather(group))
  patches = group.flat_map(member => member.patches)
  Footprint { patches, kind, bounds, cell_count: count_all(squares), newest, squares }
}

// Becomes what `merge` would make of the two, in time for the other's tiles alone.
pub fn Footprint.absorb(edit self, other: Footprint) {
  @patches.extend(other.patches)
  @kind = joined_kind(@kind, other.kind)
  @bounds = @bounds.around(other.bounds)
  @newest = max(@newest, other.newest)
  for square, added in other.squares {
    had = @squares.get(square) else []
    layers = uncover(had + added, Mask.full())
    @cell_count += count_cells(layers) - count_cells(had)
    @squares[square] = layers
  }
}

fn gather(group: [Frozen<Footprint>]) -> Squares {
  claim every square: Square, spot: Spot, stamp: Stamp {
    has_cell(result, square, spot, stamp) == group_has(group, square, spot, stamp)
  }

  var squares = Squares()
  for added in group { add_layers(edit squares, added.squares) }

  squares
}

fn add_layers(edit squares: Squares, added: Squares) {
  claim every square: Square, spot: Spot, stamp: Stamp {
    has_cell(squares, square, spot, stamp)
      == (has_cell(old squares, square, spot, stamp) or has_cell(added, square, spot, stamp))
  }

  for place, layers in added {
    invariant every square: Square, spot: Spot, stamp: Stamp {
      has_cell(squares, square, spot, stamp)
        == (has_cell(old squares, square, spot, stamp)
          or (not _rest.has(square) and has_cell(added, square, spot, stamp)))
    }

    squares.get_or_insert(place, []).extend(layers)
  }
}

// Keeps just the newest survey of each cell.
fn drop_buried(squares: Squares) -> Squares {
  claim every square: Square, spot: Spot, stamp: Stamp {
    has_cell(result, square, spot, stamp) == shows(squares, square, spot, stamp)
  }

  claim every square: Square, spot: Spot, stamp: Stamp {
    if has_cell(squares, square, spot, stamp) {
      any kept: Stamp { has_cell(result, square, spot, kept) }
    }
  }

  var shown = Squares()
  for place, layers in squares {
    invariant every square: Square, spot: Spot, stamp: Stamp {
      if not _rest.has(square) and has_cell(squares, square, spot, stamp) {
        shown.get(square) is some(kept) and is_surveyed(kept, spot)
      }
    }

    invariant every square: Square, spot: Spot, stamp: Stamp {
      has_cell(shown, square, spot, stamp)
        == (not _rest.has(square) and shows(squares, square, spot, stamp))
    }

    shown[place] = uncover(layers, Mask.full())
  }

  shown
}

spec fn shows(squares: Squares, square: Square, spot: Spot, stamp: Stamp) -> Bool {
  has_cell(squares, square, spot, stamp) and every other: Stamp {
    if has_cell(squares, square, spot, other) { other <= stamp }
  }
}

// Says that `upper` is higher in the pile, and has an older survey of a cell that `lower` has too.
pub spec fn hides_newer(upper: Footprint, lower: Footprint) -> Bool {
  upper.newest > lower.newest and any square, above in upper.squares {
    lower.squares.get(square) is some(below) and has_older_cell(above, below)
  }
}

// A footprint that hid nothing of any member hides nothing of their join.
pub proof fn merging_adds_nothing_to_hide(
  upper: Footprint,
  group: [Frozen<Footprint>],
  joined: Footprint,
) {
  require every member in group {
    member.newest <= joined.newest and not hides_newer(upper, member)
  }

  require every square: Square, spot: Spot, stamp: Stamp {
    if has_cell(joined.squares, square, spot, stamp) { group_has(group, square, spot, stamp) }
  }

  claim not hides_newer(upper, joined)

  prove every square, below in joined.squares, layer in below, spot: Spot {
    if layer.cells.has(spot) { has_cell(joined.squares, square, spot, layer.stamp) }
  }
}

spec fn has_older_cell(above: [Layer], below: [Layer]) -> Bool {
  any a in above, b in below, spot: Spot {
    a.cells.has(spot) and b.cells.has(spot) and a.stamp < b.stamp
  }
}

pub fn Footprint.would_hide_newer(self, lower: Footprint) -> Bool {
  claim result == hides_newer(self, lower)

  if @newest <= lower.newest { return false }

  // A large patch is compared with many small ones, so this goes through the smaller of the two.
  if @squares.size <= lower.squares.size {
    @squares.any(
      (square, above) => lower.squares.get(square) is some(below)
        and is_older_somewhere(above, below)
    )
  } else {
    lower.squares.any(
      (square, below) => @squares.get(square) is some(above) and is_older_somewhere(above, below)
    )
  }
}

fn is_older_somewhere(above: [Layer], below: [Layer]) -> Bool {
  claim result == has_older_cell(above, below)

  above.any(a => below.any(b => a.stamp < b.stamp and a.cells.overlaps(b.cells)))
}

// Whatever other layers there are, now or later, each cell has the same newest survey whether a
// group's layers have been merged or not.
pub proof fn merging_keeps_the_map(group: [Layer], others: [Layer], spot: Spot, stamp: Stamp) {
  claim is_surveyed(others + uncover(group, Mask.full()), spot) == is_surveyed(others + group, spot)
  claim none_newer(others + uncover(group, Mask.full()), spot, stamp)
    == none_newer(others + group, spot, stamp)
}
