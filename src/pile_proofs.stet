// The lemmas behind the claims of `Pile.join`.
part of pile

// Says that the two parts have just the footprints of the whole between them.
spec fn is_split(
  whole: [Frozen<Footprint>],
  a: [Frozen<Footprint>],
  b: [Frozen<Footprint>],
) -> Bool {
  is_permutation(whole, a + b)
}

proof fn joining_keeps_the_patches(
  before: [Frozen<Footprint>],
  after: [Frozen<Footprint>],
  group: [Frozen<Footprint>],
  rest: [Frozen<Footprint>],
  joined: Frozen<Footprint>,
) {
  require is_split(before, group, rest), is_split(after, [joined], rest)
  require joined.patches == group.flat_map(member => member.patches)
  claim holds_the_same(after, before)

  prove every id: PatchId { joined.patches.has(id) == holds(group, id) }
}

proof fn joining_hides_nothing(
  before: [Frozen<Footprint>],
  after: [Frozen<Footprint>],
  group: [Frozen<Footprint>],
  rest: [Frozen<Footprint>],
  joined: Frozen<Footprint>,
) {
  require is_split(before, group, rest), is_split(after, [joined], rest)
  require joins_hide_nothing(before)
  require every other in rest { not hides_newer(joined, other) }
  require every member in group { member.newest <= joined.newest }
  require every square: Square, spot: Spot, stamp: Stamp {
    if has_cell(joined.squares, square, spot, stamp) { group_has(group, square, spot, stamp) }
  }

  claim joins_hide_nothing(after)

  prove every other in rest, lower in rest {
    if other.is_join() { not hides_newer(other, lower) }
  }

  prove every other in rest {
    if other.is_join() { not hides_newer(other, joined) }
  } by {
    merging_adds_nothing_to_hide(other, group, joined)
  }
}

proof fn joining_keeps_the_map(
  before: [Frozen<Footprint>],
  after: [Frozen<Footprint>],
  group: [Frozen<Footprint>],
  rest: [Frozen<Footprint>],
  joined: Frozen<Footprint>,
) {
  require is_split(before, group, rest), is_split(after, [joined], rest)
  require every square: Square, spot: Spot, stamp: Stamp {
    has_cell(joined.squares, square, spot, stamp) == group_shows(group, square, spot, stamp)
  }

  require every square: Square, spot: Spot, stamp: Stamp {
    if group_has(group, square, spot, stamp) {
      any kept: Stamp { has_cell(joined.squares, square, spot, kept) }
    }
  }

  claim shows_the_same(after, before)

  // The rest is the same on both sides, and the join only drops surveys that the group had buried.
  prove every square: Square, spot: Spot, stamp: Stamp {
    group_has(before, square, spot, stamp)
      == (group_has(group, square, spot, stamp) or group_has(rest, square, spot, stamp))
  }

  prove every square: Square, spot: Spot, stamp: Stamp {
    group_has(after, square, spot, stamp)
      == (has_cell(joined.squares, square, spot, stamp) or group_has(rest, square, spot, stamp))
  }
}

spec fn is_inserted(
  after: [Frozen<Footprint>],
  before: [Frozen<Footprint>],
  added: Frozen<Footprint>,
) -> Bool {
  opaque
  any at in 0..=before.size { identical(after, before[..at] + [added] + before[at..]) }
}

proof fn is_chosen_like_its_members(
  group: [Frozen<Footprint>],
  joined: Footprint,
  patches: Set<PatchId>,
) {
  require group.size > 0 and is_chosen(group[0], patches)
  require joined.patches == group.flat_map(member => member.patches)
  claim is_chosen(joined, patches)
}

proof fn only_the_join_is_chosen(
  after: [Frozen<Footprint>],
  rest: [Frozen<Footprint>],
  joined: Frozen<Footprint>,
  patches: Set<PatchId>,
) {
  require is_inserted(after, rest, joined), is_chosen(joined, patches)
  require every other in rest { not is_chosen(other, patches) }
  claim identical(after.filter(each => is_chosen(each, patches)), [joined])
  claim identical(after.filter(each => not is_chosen(each, patches)), rest)
}
