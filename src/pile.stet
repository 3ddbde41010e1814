// The rules for joining patches. Joins are made here in memory, before any of them is written.
part pile_proofs

import ./footprint {
  Footprint, group_has, group_shows, has_cell, hides_newer, merge, merging_adds_nothing_to_hide,
}
import ./grid { Spot, Square }
import ./layers { PatchId, Stamp }

// The share of a joined patch's slots that may be empty, in percent.
pub type PaddingLimit = Int where 0 <= it <= 100

pub type Pile {
  pub readonly limit: PaddingLimit,
  pub readonly footprints: List<Frozen<Footprint>>,  // oldest first
}
  claim every joined in @footprints {
    if joined.is_join() { is_lightly_padded(joined, @limit) }
  }
  claim joins_hide_nothing(@footprints)
  // Whatever is done to a pile, it loses no patch and shows the same map.
  claim every method { @limit == old @limit }
  claim every method { holds_the_same(@footprints, old @footprints) }
  claim every method { shows_the_same(@footprints, old @footprints) }

spec fn joins_hide_nothing(footprints: [Frozen<Footprint>]) -> Bool {
  opaque
  every joined in footprints, other in footprints {
    if joined.is_join() { not hides_newer(joined, other) }
  }
}

spec fn holds(footprints: [Frozen<Footprint>], id: PatchId) -> Bool {
  any each in footprints { each.patches.has(id) }
}

pub spec fn holds_the_same(a: [Frozen<Footprint>], b: [Frozen<Footprint>]) -> Bool {
  opaque
  every id: PatchId { holds(a, id) == holds(b, id) }
}

pub spec fn shows_the_same(a: [Frozen<Footprint>], b: [Frozen<Footprint>]) -> Bool {
  opaque
  every square: Square, spot: Spot, stamp: Stamp {
    group_shows(a, square, spot, stamp) == group_shows(b, square, spot, stamp)
  }
}

pub spec fn is_lightly_padded(joined: Footprint, limit: Int) -> Bool {
  joined.kind is :scattered
    or 100 * (joined.bounds.width() * joined.bounds.height() - joined.cell_count)
      <= limit * joined.bounds.width() * joined.bounds.height()
}

pub type Refusal =
  | unknown(PatchId)
  | too_few
  | too_padded(empty_count: Int, slot_count: Int, limit: PaddingLimit)
  | hides_newer(outside: List<PatchId>)

pub Refusal is Shown {
  fn text(self) -> Text {
    match self {
      :unknown(id) => "there's no patch {id}"
      :too_few => "it takes two different patches to make a join"
      :too_padded(empty, slots, limit) =>
        "{empty} of the joined patch's {slots} cells would be empty, which is over {limit}%"
      :hides_newer(outside) => "the joined patch would cover a newer value in patch {outside[0]}"
    }
  }
}

pub fn Pile.new(stored: [Frozen<Footprint>], limit: PaddingLimit) -> Pile {
  require stored.all(each => not each.is_join())
  claim result.limit == limit and is_permutation(result.footprints, stored)

  Pile { limit, footprints: stored.sorted_by(each => each.newest) }
}

pub fn is_within_limit(slot_count: Int, cell_count: Int, limit: PaddingLimit) -> Bool {
  100 * (i128(slot_count) - cell_count) <= i128(limit) * slot_count
}

// Joins the footprints that hold these patches, or fails with a Refusal.
pub fn Pile.join(edit self, patches: Set<PatchId>) {
  spec members = (old @footprints).filter(each => is_chosen(each, patches))
  spec others = (old @footprints).filter(each => not is_chosen(each, patches))

  // The chosen footprints become one, and every other is left as it was.
  claim if succeeds {
    identical(@footprints.filter(each => is_chosen(each, patches)), [Frozen.of(merge(members))])
      and identical(@footprints.filter(each => not is_chosen(each, patches)), others)
  }

  claim if fails { identical(self, old self) }

  // A join is only refused if it breaks a rule.
  claim succeeds
    == (every id in patches { holds(members, id) }
      and members.size >= 2
      and is_lightly_padded(merge(members), @limit)
      and every other in others { not hides_newer(merge(members), other) })

  group = @footprints.filter(each => is_chosen(each, patches))
  var outside = @footprints.filter(each => not is_chosen(each, patches))
  if first_unknown(patches, group) is some(id) { fail Refusal.unknown(id) }
  if group.size < 2 { fail Refusal.too_few }

  joined = Frozen.of(merge(group))
  if refusal(joined, outside, @limit) is some(reason) { fail reason }

  spec rest = outside
  spec added = joined
  proof is_chosen_like_its_members(group, joined, patches)
  insert_in_order(edit outside, joined)
  proof only_the_join_is_chosen(outside, rest, added, patches)
  proof joining_keeps_the_patches(@footprints, outside, group, rest, added)
  proof joining_keeps_the_map(@footprints, outside, group, rest, added)
  proof joining_hides_nothing(@footprints, outside, group, rest, added)
  @footprints = outside
}

fn insert_in_order(edit footprints: List<Frozen<Footprint>>, take added: Frozen<Footprint>) {
  claim is_inserted(footprints, old footprints, added)
  claim is_split(footprints, [added], old footprints)

  footprints.insert(footprints.partition_point(each => each.newest < added.newest), added)
}

fn first_unknown(patches: Set<PatchId>, group: [Frozen<Footprint>]) -> PatchId? {
  claim (result is none) == every id in patches { holds(group, id) }

  known = Set.of(group.flat_map(member => member.patches))
  for id in patches {
    if not known.has(id) { return id }
  }

  none
}

fn is_chosen(candidate: Footprint, patches: Set<PatchId>) -> Bool {
  claim result == any id in patches { candidate.patches.has(id) }

  candidate.patches.any(id => patches.has(id))
}

fn refusal(joined: Footprint, outside: [Frozen<Footprint>], limit: PaddingLimit) -> Refusal? {
  claim (result is none)
    == (is_lightly_padded(joined, limit)
      and every other in outside { not hides_newer(joined, other) })

  if not is_within_limit(joined.slot_count(), joined.cell_count, limit) {
    return :too_padded(joined.empty_count(), joined.slot_count(), limit)
  }

  hidden = try outside.first_where(other => joined.would_hide_newer(other))
  :hides_newer(hidden.patches)
}

// Returns the joins that have been made, oldest first.
pub fn Pile.joins(self) -> List<Frozen<Footprint>> { @footprints.filter(each => each.is_join()) }
