// The planner's own copy of a pile, in which it tries out joins. A Pile goes through all the tiles
// of a group, whether it allows the join or not. A sketch doesn't go through those of the largest
// member, and remembers where it had to refuse.
//
// It has to refuse whatever a Pile would for hiding a newer value. The two check that with their
// own code, so that a slip here is caught by the Pile.
import ./footprint { Footprint, merge }
import ./grid { Area, Square }
import ./layers { PatchId }
import ./mask { Mask }

pub type Sketch {
  pub readonly footprints: List<Frozen<Footprint>>,  // oldest first
  // Where a join would have hidden a newer value, by the id of the footprint that has it. This
  // only says where to look first, so an entry that a later join has made stale does no harm.
  obstacles: Map<PatchId, Square> = Map(),
}

pub fn Sketch.new(footprints: [Frozen<Footprint>]) -> Sketch { Sketch { footprints } }

pub fn Sketch.inside(self, area: Area) -> List<Frozen<Footprint>> {
  @footprints.filter(each => area.contains(each.bounds))
}

// A quick test, which only looks where earlier joins were refused.
pub fn Sketch.is_known_to_hide(self, group: [Frozen<Footprint>]) -> Bool {
  if @obstacles.is_empty() { return false }
  top = group.max_by(member => member.newest) else panic("a group has members")
  @footprints.any(lower => {
    lower.newest < top.newest
      and @obstacles.get(lower.id()) is some(square)
      and hides_in(square, group, lower)
  })
}

// Joins some footprints, given all of their patches. Returns false if that would hide a newer
// value.
pub fn Sketch.join(edit self, patches: Set<PatchId>) -> Bool {
  var group = @footprints.filter(each => patches.has(each.id()))
  if @is_known_to_hide(group) { return false }

  at = group.find_max_by(member => member.squares.size) else panic("a group has members")
  var largest = group.remove(at)
  rest = if group.size == 1 { group[0] } else { Frozen.of(merge(group)) }
  for lower in @footprints {
    if patches.has(lower.id()) { continue }
    @obstacles[lower.id()] = hidden_square(largest, rest, lower) else continue
    return false
  }

  // The largest is only copied the first time, while the Pile still shares it.
  @footprints.retain(each => not patches.has(each.id()))
  largest.edit_value(joined => joined.absorb(rest))
  @footprints.insert(@footprints.partition_point(each => each.newest < largest.newest), largest)
  true
}

// Returns a square in which the join of the first two would hide a newer value of `lower`.
fn hidden_square(largest: Frozen<Footprint>, rest: Frozen<Footprint>, lower: Footprint) -> Square? {
  if lower.newest > max(largest.newest, rest.newest) { return none }

  // An earlier join has already been found to hide nothing that lies under it.
  is_cleared = largest.is_join() and lower.newest < largest.newest
  squares = shared_squares(rest, lower)
    + if is_cleared { [] } else { shared_squares(largest, lower) }
  squares.first_where(square => hides_in(square, [largest, rest], lower))
}

fn shared_squares(a: Footprint, b: Footprint) -> List<Square> {
  if a.bounds.overlap(b.bounds) is none { return [] }
  if a.squares.size > b.squares.size { return shared_squares(b, a) }
  a.squares.keys().filter(square => b.squares.has(square))
}

// Says that `lower` has a cell in this square, of which the group only has older surveys.
fn hides_in(square: Square, group: [Frozen<Footprint>], lower: Footprint) -> Bool {
  layers = lower.squares.get(square) else return false
  layers.any(below => {
    var older = Mask.empty(), newer = Mask.empty()
    for member in group {
      for layer in member.squares.get(square) else continue {
        edit cells = if layer.stamp < below.stamp { older } else { newer }
        cells = cells.union(layer.cells)
      }
    }

    below.cells.overlaps(older.without(newer))
  })
}

// Returns the patches of each join that has been made, newest first.
pub fn Sketch.joins(self) -> List<List<PatchId>> {
  @footprints.filter(each => each.is_join()).map(joined => joined.patches).reversed()
}
