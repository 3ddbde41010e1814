// The rules for joining patches. Joins are made here in memory, before any of them is written.
import ./footprint { Footprint, hides_newer, merge, merging_adds_nothing_to_hide }
import ./layers { PatchId }

// The share of a joined patch's slots that may be empty, in percent.
pub type PaddingLimit = Int where 0 <= it <= 100

pub type Pile {
  pub readonly limit: PaddingLimit,
  pub readonly footprints: List<Frozen<Footprint>>,  // oldest first
}
  claim every joined in @footprints {
    if joined.is_join() { is_lightly_padded(joined, @limit) }
  }
  claim every joined in @footprints, other in @footprints {
    if joined.is_join() { not hides_newer(joined, other) }
  }

spec fn is_lightly_padded(joined: Footprint, limit: Int) -> Bool {
  joined.kind is :scattered
    or 100 * (joined.bounds.width() * joined.bounds.height() - joined.cell_count)
      <= limit * joined.bounds.width() * joined.bounds.height()
}

pub type Refusal =
  | unknown(PatchId)
  | too_few
  | too_padded(empty_count: Int, slot_count: Int, limit: PaddingLimit)
  | hides_newer(outside: List<PatchId>)

pub Refusal is Shown {
  fn text(self) -> Text {
    match self {
      :unknown(id) => "there's no patch {id}"
      :too_few => "it takes two different patches to make a join"
      :too_padded(empty, slots, limit) =>
        "{empty} of the joined patch's {slots} cells would be empty, which is over {limit}%"
      :hides_newer(outside) => "the joined patch would cover a newer value in patch {outside[0]}"
    }
  }
}

pub fn Pile.new(stored: [Frozen<Footprint>], limit: PaddingLimit) -> Pile {
  require stored.all(each => not each.is_join())

  Pile { limit, footprints: stored.sorted_by(each => each.newest) }
}

pub fn is_within_limit(slot_count: Int, cell_count: Int, limit: PaddingLimit) -> Bool {
  100 * (i128(slot_count) - cell_count) <= i128(limit) * slot_count
}

// Joins the footprints that hold these patches, or fails with a Refusal.
pub fn Pile.join(edit self, patches: Set<PatchId>) {
  claim if fails { identical(self, old self) }

  group = @footprints.filter(each => is_chosen(each, patches))
  var outside = @footprints.filter(each => not is_chosen(each, patches))
  known = Set.of(group.flat_map(member => member.patches))
  for id in patches {
    if not known.has(id) { fail Refusal.unknown(id) }
  }

  if group.size < 2 { fail Refusal.too_few }

  joined = merge(group)
  if refusal(joined, outside, @limit) is some(reason) { fail reason }
  prove every other in outside {
    if other.is_join() { not hides_newer(other, joined) }
  } by {
    merging_adds_nothing_to_hide(other, group, joined)
  }

  outside.insert(outside.partition_point(each => each.newest < joined.newest), Frozen.of(joined))
  @footprints = outside
}

fn is_chosen(candidate: Footprint, patches: Set<PatchId>) -> Bool {
  candidate.patches.any(id => patches.has(id))
}

fn refusal(joined: Footprint, outside: [Frozen<Footprint>], limit: PaddingLimit) -> Refusal? {
  claim (result is none)
    == (is_lightly_padded(joined, limit)
      and every other in outside { not hides_newer(joined, other) })

  if not is_within_limit(joined.slot_count(), joined.cell_count, limit) {
    return :too_padded(joined.empty_count(), joined.slot_count(), limit)
  }

  hidden = try outside.first_where(other => joined.would_hide_newer(other))
  :hides_newer(hidden.patches)
}

// Returns the joins that have been made, oldest first.
pub fn Pile.joins(self) -> List<Frozen<Footprint>> { @footprints.filter(each => each.is_join()) }
