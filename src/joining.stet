// The work of `join` and `consolidate`. It loads a Pile, plans the joins there, and then writes and
// checks each joined patch.
import io
import ./catalog { Catalog, loses_nothing }
import ./file_names { file_name }
import ./footprint { Footprint, Squares }
import ./join_check { is_sound }
import ./layers { PatchId }
import ./patch { Patch }
import ./patch_reader { Damaged, Reader, verify_all }
import ./patch_writer
import ./pile { PaddingLimit, Pile, is_lightly_padded }
import ./scan { Scan }
import ./store { MapFolder, keeps_new_files }

// `id` is the new patch, or none in a dry run.
pub data Join { footprint: Frozen<Footprint>, id: PatchId? }

// Makes all of the joins that `choose` makes in the pile, or none of them.
pub fn join<E>(
  folder: MapFolder,
  limit: PaddingLimit,
  choose: fn(edit Pile) fails E,
) -> List<Join> {
  claim before patch_writer.write(_, id) {
    last store.load_catalog(_) returned was and not was.keeps(id)
  }

  claim before store.save_catalog(_) { keeps_new_files() }

  // Joins are judged against the whole catalog.
  claim before load_pile(_, judged) { last store.load_catalog(_) returned was and judged == was }

  // A patch only leaves the catalog for a joined one that's listed, and has passed its check.
  claim before store.save_catalog(_, saved) {
    last store.load_catalog(_) returned was and keeps_or_joins(was, saved)
  }

  claim before store.save_catalog(_, saved) {
    last store.load_catalog(_) returned was and loses_nothing(was, saved)
  }

  claim before Catalog.replace(_, _, joined) { is_padded_within(joined, limit) }

  // Only joins that the pile has allowed are carried out.
  claim before carry_out(_, _, planned) {
    last Pile.joins(_) returned allowed and any each in allowed { identical(each.value, planned) }
  }

  // A joined patch may have the only good copy of a survey, so it's only joined again once all the
  // surveys inside have been read from their own files.
  claim before carry_out(_, _, planned) {
    last store.load_catalog(_) returned was and has_good_parts(was, planned)
  }

  store.change(folder, (edit current) => {
    plans = plan(folder, current, limit, choose)
    verify_parts(folder, current, plans)
    carry_out_all(folder, edit current, plans)
  })
}

// Returns what `join` would do.
pub fn preview<E>(
  folder: MapFolder,
  limit: PaddingLimit,
  choose: fn(edit Pile) fails E,
) -> List<Join> {
  store.view(folder, current => {
    plan(folder, current, limit, choose).map(planned => Join { footprint: planned, id: none })
  })
}

fn plan<E>(
  folder: MapFolder,
  current: Catalog,
  limit: PaddingLimit,
  choose: fn(edit Pile) fails E,
) -> List<Frozen<Footprint>> {
  claim if succeeds {
    every planned in result { is_lightly_padded(planned, limit) }
  }

  var pile = load_pile(folder.patches, current, limit)
  choose(edit pile)
  pile.joins()
}

// Reads every patch's pages, and none of its tiles.
fn load_pile(folder: io.Folder, current: Catalog, limit: PaddingLimit) -> Pile {
  claim if succeeds { result.limit == limit }

  // A patch that was left out, or put in the wrong place, could have its newer values covered.
  claim if succeeds {
    every stored in current.patches {
      any each in result.footprints { stands_for(each, stored) }
    }
  }

  var reader = Reader(folder), footprints = List<Frozen<Footprint>>()
  for stored in current.patches {
    footprints.push(Frozen.of(load_footprint(edit reader, stored)))
  }

  Pile(footprints, limit)
}

spec fn stands_for(loaded: Footprint, stored: Patch) -> Bool {
  loaded.patches == [stored.id]
    and (loaded.kind, loaded.bounds, loaded.newest) == (stored.kind, stored.bounds, stored.newest)
}

fn load_footprint(edit reader: Reader, stored: Patch) -> Footprint {
  claim if succeeds { stands_for(result, stored) }

  var squares = Squares()
  for band in reader.bands(stored) {
    for listed in reader.list_tiles(stored, band) { squares[listed.square] = listed.layers }
  }

  Footprint.of_patch(stored.id, stored.kind, stored.bounds, stored.newest, squares)
    else fail Damaged { file: file_name(:patch, stored.id) }
}

// Says that each original in the plan's joined members has been read in full, from its own file.
spec fn has_good_parts(current: Catalog, planned: Footprint) -> Bool {
  every id in planned.patches {
    if current.parts.get(id) is some(inside) {
      every original in inside { Reader.verify(_, original) returned _ }
    }
  }
}

fn verify_parts(folder: MapFolder, current: Catalog, plans: [Frozen<Footprint>]) {
  claim if succeeds {
    every planned in plans { has_good_parts(current, planned) }
  }

  members = plans.flat_map(planned => planned.patches)
  verify_all(folder.patches, members.flat_map(id => current.parts.get(id) else []))
}

pub spec fn is_padded_within(joined: Patch, limit: Int) -> Bool {
  slots = joined.bounds.width() * joined.bounds.height()
  joined.kind is :scattered or 100 * (slots - joined.cell_count) <= limit * slots
}

fn carry_out_all(
  folder: MapFolder,
  edit current: Catalog,
  plans: [Frozen<Footprint>],
) -> List<Join> {
  // No plan takes in the result of another.
  require plans.all(planned => planned.patches.all(id => id < current.next_id))
  claim if succeeds {
    keeps_or_joins(old current, current) and loses_nothing(old current, current)
  }

  claim before Catalog.replace(_, _, joined) {
    any planned in plans { is_laid_out_as(joined, planned) }
  }

  var made = List<Join>()
  for planned in plans {
    invariant current.next_id >= old current.next_id and loses_nothing(old current, current)
    invariant every listed in (old current).patches {
      current.patches.has(listed) or any is_sound(_, _, members, joined) returned true {
        members.has(listed) and current.patches.has(joined) and joined.id >= old current.next_id
      }
    }

    id = carry_out(folder.patches, edit current, planned)
    made.push(Join { footprint: planned, id })
  }

  made
}

spec fn keeps_or_joins(was: Catalog, now: Catalog) -> Bool {
  every listed in was.patches {
    now.patches.has(listed) or any is_sound(_, _, members, joined) returned true {
      members.has(listed) and now.patches.has(joined)
    }
  }
}

spec fn is_laid_out_as(joined: Patch, planned: Footprint) -> Bool {
  (joined.kind, joined.bounds, joined.cell_count)
    == (planned.kind, planned.bounds, planned.cell_count)
}

// Writes the joined patch, and lists it in place of its members.
fn carry_out(folder: io.Folder, edit current: Catalog, planned: Footprint) -> PatchId {
  // The members' files will be removed, so the new one is first read back and checked.
  claim before Catalog.replace(_, members, joined) {
    last is_sound(_, checked, members, joined) returned true and identical(checked, planned)
  }

  claim before Catalog.replace(_, _, joined) { is_laid_out_as(joined, planned) }

  // The joined patch takes the place of the plan's patches, and of no other.
  claim if succeeds {
    last is_sound(_, _, members, joined) returned true
      and joined.id == result
      and old current.next_id <= result < current.next_id
      and every listed: Patch {
        members.has(listed)
            == ((old current.patches).has(listed) and planned.patches.has(listed.id))
          and current.patches.has(listed)
            == (listed == joined or ((old current.patches).has(listed) and not members.has(listed)))
      }
  }

  claim if succeeds { loses_nothing(old current, current) }

  ids = Set.of(planned.patches)
  members = current.patches.filter(stored => ids.has(stored.id))
  id = current.new_id()
  joined = patch_writer.write(folder, id, planned.kind, planned.bounds, add => {
    var tiles = Scan(folder, members, planned.bounds)
    while tiles.next() is some(shown) { add(shown) }
  })

  if not is_sound(folder, planned, members, joined) { fail Damaged { file: file_name(:patch, id) } }

  // allow(slow-guard): replacing the members goes through the whole catalog anyway
  current.replace(members, joined)
  id
}
