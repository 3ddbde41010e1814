// Chooses the patches for a read as of a day, or refuses it.
//
// A version from before `withdraw` kept no files of the surveys that it joined. So wherever such a
// join has a value from after some day, the one that showed on that day may be gone.
import io
import time
import ./catalog { Catalog }
import ./grid { Area }
import ./layers { PatchId }
import ./mask { Mask }
import ./patch { Patch }
import ./patch_reader { Reader }

pub data PastIsGone { patch: PatchId }

pub PastIsGone is Shown {
  fn text(self) -> Text {
    "patch {@patch} was joined by an earlier version, and may have lost values from that day"
  }
}

pub fn choose_patches(
  folder: io.Folder,
  current: Catalog,
  area: Area,
  day: time.Date,
) -> List<Patch> {
  check_old_joins(folder, current, area, day)
  current.patches_as_of(day)
}

// Fails for the lowest old join that has a value from after the day in this area.
fn check_old_joins(folder: io.Folder, current: Catalog, area: Area, day: time.Date) {
  old_joins = current.standing().map(kept => kept.patch).filter(each => not each.is_survey())
  var reader = Reader(folder)
  for joined in old_joins.sorted_by(each => each.id) {
    if has_later_value(edit reader, joined, area, day) { fail PastIsGone { patch: joined.id } }
  }
}

// Reads the patch's pages for the area, and none of its tiles.
fn has_later_value(edit reader: Reader, joined: Patch, area: Area, day: time.Date) -> Bool {
  if joined.newest.counts_as_of(day) or joined.bounds.overlap(area) is none { return false }

  for entry in reader.bands(joined) {
    if not area.meets_band(entry.band) { continue }
    for listed in reader.list_tiles(joined, entry) {
      wanted = Mask.of_area(listed.square, area)
      for layer in listed.layers {
        if not layer.stamp.counts_as_of(day) and layer.cells.overlaps(wanted) { return true }
      }
    }
  }

  false
}
