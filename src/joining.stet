// Carries out the joins that a Pile has allowed.
import io
import ./catalog { Catalog, loses_nothing }
import ./file_names { file_name }
import ./footprint { Footprint, Squares }
import ./join_check { is_sound }
import ./layers { PatchId }
import ./patch { Patch }
import ./patch_reader { Damaged, Reader }
import ./patch_writer
import ./pile { PaddingLimit, Pile }
import ./scan { Scan }

// Reads every patch's pages, and none of its tiles.
pub fn load_pile(folder: io.Folder, current: Catalog, limit: PaddingLimit) -> Pile {
  claim if succeeds { result.limit == limit }

  // A patch that was left out, or put in the wrong place, could have its newer values covered.
  claim if succeeds {
    every stored in current.patches {
      any each in result.footprints { stands_for(each, stored) }
    }
  }

  var reader = Reader(folder), footprints = List<Frozen<Footprint>>()
  for stored in current.patches {
    footprints.push(Frozen.of(load_footprint(edit reader, stored)))
  }

  Pile(footprints, limit)
}

spec fn stands_for(loaded: Footprint, stored: Patch) -> Bool {
  loaded.patches == [stored.id]
    and (loaded.kind, loaded.bounds, loaded.newest) == (stored.kind, stored.bounds, stored.newest)
}

fn load_footprint(edit reader: Reader, stored: Patch) -> Footprint {
  claim if succeeds { stands_for(result, stored) }

  var squares = Squares()
  for band in reader.bands(stored) {
    for listed in reader.list_tiles(stored, band) { squares[listed.square] = listed.layers }
  }

  Footprint.of_patch(stored.id, stored.kind, stored.bounds, stored.newest, squares)
    else fail Damaged { file: file_name(:patch, stored.id) }
}

pub spec fn is_laid_out_as(joined: Patch, planned: Footprint) -> Bool {
  (joined.kind, joined.bounds, joined.cell_count)
    == (planned.kind, planned.bounds, planned.cell_count)
}

// Writes the joined patch, and lists it in place of its members.
pub fn carry_out(folder: io.Folder, edit current: Catalog, planned: Footprint) -> PatchId {
  // The members' files will be removed, so the new one is first read back and checked.
  claim before Catalog.replace(_, members, joined) {
    last is_sound(_, plan, members, joined) returned true and identical(plan, planned)
  }

  claim before Catalog.replace(_, _, joined) { is_laid_out_as(joined, planned) }

  // The joined patch takes the place of the plan's patches, and of no other.
  claim if succeeds {
    last is_sound(_, _, members, joined) returned true
      and joined.id == result
      and old current.next_id <= result < current.next_id
      and every listed: Patch {
        members.has(listed)
            == ((old current.patches).has(listed) and planned.patches.has(listed.id))
          and current.patches.has(listed)
            == (listed == joined or ((old current.patches).has(listed) and not members.has(listed)))
      }
  }

  claim if succeeds { loses_nothing(old current, current) }

  ids = Set.of(planned.patches)
  members = current.patches.filter(stored => ids.has(stored.id))
  id = current.new_id()
  joined = patch_writer.write(folder, id, planned.kind, planned.bounds, add => {
    var tiles = Scan(folder, members, planned.bounds)
    while tiles.next() is some(shown) { add(shown) }
  })

  if not is_sound(folder, planned, members, joined) { fail Damaged { file: file_name(:patch, id) } }

  // allow(slow-guard): replacing the members goes through the whole catalog anyway
  current.replace(members, joined)
  id
}
