// A map's folder, which holds the file `catalog` and the folder `patches`.
//
// A change writes its new patches first, and then takes effect all at once, when the catalog is
// replaced. Changes take turns by a lock on the map's folder. Reads don't wait for them. They share
// a lock on `patches`, which only puts off the removal of files that they may still need.
import file_changes
import io
import time
import ./catalog { Catalog }
import ./footprint { Footprint }
import ./grid { Extent }
import ./join_check
import ./joining
import ./layers { PatchId, Stamp }
import ./patch { Patch }
import ./patch_reader { Damaged }
import ./patch_writer
import ./pile { PaddingLimit, Pile }
import ./survey { Survey }

pub table FolderError | message: Str {
  no_map              | "there's no map in that folder"
  has_map             | "that folder already holds a map"
}

pub FolderError is Shown {
  fn text(self) -> Text { @message }
}

pub fn patches_folder(folder: Path) -> Path { "{folder}/patches" }

pub fn create(folder: Path, width: Extent, height: Extent) {
  io.make_folders(patches_folder(folder))
  _turn = io.lock("{folder}/")
  if holds_map(folder) { fail FolderError.has_map }
  save_catalog(folder, Catalog(width, height))
}

// A map that has lost its catalog still counts, or a new one would have its patches swept away.
fn holds_map(folder: Path) -> Bool {
  io.exists("{folder}/catalog")
    or (io.exists(patches_folder(folder)) and not stored_ids(folder).is_empty())
}

// Passes on the catalog as it is now. Its patches stay readable until `look` returns.
pub fn view<T: Owned, E>(folder: Path, look: fn(Catalog) -> T fails E) -> T {
  if not holds_map(folder) { fail FolderError.no_map }
  _pin = io.lock("{patches_folder(folder)}/", shared: true)
  look(load_catalog(folder))
}

// Seals a survey as a new patch.
pub fn submit(folder: Path, submitted: Survey, date: time.Date) -> Patch {
  claim before patch_writer.write(_, id) { last load_catalog(_) returned was and not was.lists(id) }
  claim before save_catalog(_) { keeps_new_files() }

  // It only succeeds once the catalog has been saved with the new patch and all the old ones.
  claim before save_catalog(_, saved) {
    last load_catalog(_) returned was
      and if patch_writer.write called {
        last patch_writer.write(_) returned added and saved.patches == was.patches + [added]
      } else {
        saved == was
      }
  }

  claim if succeeds {
    last patch_writer.write(_) returned added
      and added == result
      and last save_catalog(_, saved) returned _
      and saved.patches.has(result)
  }

  change(folder, (edit current) => {
    id = current.new_id()
    added = patch_writer.write(
      patch_path(folder, id),
      id,
      submitted.kind(),
      submitted.bounds,
      add => { submitted.each_tile(Stamp { date, survey: id }, add) },
    )

    current.add(added)
    added
  })
}

// Says that no patch has been removed since a new one was written.
spec fn keeps_new_files() -> Bool {
  after patch_writer.write(_) returned _ { remove_patch never called }
}

// `id` is the new patch, or none in a dry run.
pub data Join { footprint: Frozen<Footprint>, id: PatchId? }

// Makes all of the joins that `choose` makes in the pile, or none of them.
pub fn join<E>(folder: Path, limit: PaddingLimit, choose: fn(edit Pile) fails E) -> List<Join> {
  claim before patch_writer.write(_, id) { last load_catalog(_) returned was and not was.lists(id) }
  claim before save_catalog(_) { keeps_new_files() }

  // Joins are judged against the whole catalog.
  claim before joining.load_pile(_, judged) { last load_catalog(_) returned was and judged == was }

  // A patch only leaves the catalog for a joined one that's listed, and has passed its check.
  claim before save_catalog(_, saved) {
    last load_catalog(_) returned was and keeps_or_joins(was, saved)
  }

  // Only joins that the pile has allowed are carried out.
  claim before joining.carry_out(_, _, planned) {
    last Pile.joins(_) returned allowed and any each in allowed { identical(each.value, planned) }
  }

  change(folder, (edit current) => {
    carry_out_all(folder, edit current, plan(folder, current, limit, choose))
  })
}

fn carry_out_all(folder: Path, edit current: Catalog, plans: [Frozen<Footprint>]) -> List<Join> {
  // No plan takes in the result of another.
  require plans.all(planned => planned.patches.all(id => id < current.next_id))
  claim if succeeds { keeps_or_joins(old current, current) }

  var made = List<Join>()
  for planned in plans {
    invariant current.next_id >= old current.next_id
    invariant every listed in (old current).patches {
      current.patches.has(listed) or any join_check.is_sound(_, _, members, joined) returned true {
        members.has(listed) and current.patches.has(joined) and joined.id >= old current.next_id
      }
    }

    id = joining.carry_out(patches_folder(folder), edit current, planned)
    made.push(Join { footprint: planned, id })
  }

  made
}

spec fn keeps_or_joins(was: Catalog, now: Catalog) -> Bool {
  every listed in was.patches {
    now.patches.has(listed) or any join_check.is_sound(_, _, members, joined) returned true {
      members.has(listed) and now.patches.has(joined)
    }
  }
}

// Returns what `join` would do.
pub fn preview<E>(folder: Path, limit: PaddingLimit, choose: fn(edit Pile) fails E) -> List<Join> {
  view(folder, current => {
    plan(folder, current, limit, choose).map(planned => Join { footprint: planned, id: none })
  })
}

fn plan<E>(
  folder: Path,
  current: Catalog,
  limit: PaddingLimit,
  choose: fn(edit Pile) fails E,
) -> List<Frozen<Footprint>> {
  var stored = joining.load_pile(patches_folder(folder), current, limit)
  choose(edit stored)
  stored.joins()
}

// Every change goes through here. `work` writes any new patches, and lists them in the catalog.
fn change<T: Owned, E>(folder: Path, work: fn(edit Catalog) -> T fails E) -> T {
  // A patch's file is only removed once a catalog has been saved that gave out its number, and no
  // longer lists it. So it's never removed for being later than the catalog.
  claim before remove_patch(_, id) {
    last save_catalog(_, saved) returned _ and id < saved.next_id and not saved.lists(id)
  }

  claim never uses io.remove except [remove_patch, file_changes.remove_temps]

  if not holds_map(folder) { fail FolderError.no_map }
  _turn = io.lock("{folder}/")
  var current = load_catalog(folder)

  // What earlier changes left behind goes first, since this one may need the room.
  discard_unfinished(folder, current)
  if not unlisted_ids(folder, current).is_empty() { commit(folder, current) }

  {
    outcome = work(edit current)
    commit(folder, current)
    outcome
  } catch e {
    // A save that failed may still have taken effect, so this goes by the catalog on disk.
    discard_unfinished(folder, load_catalog(folder) catch _ { fail e })
    fail e
  }
}

// Removes the files of changes that never took effect. No catalog has listed them, so no read can
// be using them, and a power cut can't bring back a catalog that needs them.
fn discard_unfinished(folder: Path, stored: Catalog) {
  {
    _ = file_changes.remove_temps(patches_folder(folder))
    for id in stored_ids(folder) {
      if id >= stored.next_id { remove_patch(folder, id) }
    }
  } catch e {
    warn_of_leftovers(e)
  }
}

fn warn_of_leftovers(e: io.Error) { Log.line("fuelmap: unused patches weren't removed: {e}") }

fn commit(folder: Path, current: Catalog) {
  claim before save_catalog(_, saved) { saved == current }

  // A patch's file is only removed once a catalog that doesn't list it is safely on disk.
  claim before remove_patch(_, id) {
    last save_catalog(_, saved) returned _ and not saved.lists(id)
  }

  save_catalog(folder, current)

  // The catalog has been saved, so this mustn't be reported as failed.
  sweep(folder, current) catch e { warn_of_leftovers(e) }
}

// Removes the patches that were joined. If a read is under way, they're left for the next change.
fn sweep(folder: Path, current: Catalog) {
  unlisted = unlisted_ids(folder, current)
  if unlisted.is_empty() { return }
  _no_reads = io.lock("{patches_folder(folder)}/", 0s) catch io.Error { reason: :busy, .. } {
    return
  }

  for id in unlisted { remove_patch(folder, id) }
}

fn remove_patch(folder: Path, id: PatchId) { io.remove(patch_path(folder, id), durable: false) }

fn patch_path(folder: Path, id: PatchId) -> Path { patch_reader.path(patches_folder(folder), id) }

fn stored_ids(folder: Path) -> List<PatchId> {
  io.list_names(patches_folder(folder)).filter_map(name => patch_reader.id_in_file_name(name))
}

fn unlisted_ids(folder: Path, current: Catalog) -> List<PatchId> {
  listed = Set.of(current.patches.map(each => each.id))
  stored_ids(folder).filter(id => not listed.has(id))
}

fn load_catalog(folder: Path) -> Catalog {
  catalog.decode(io.read("{folder}/catalog")) else fail Damaged { file: "the catalog" }
}

fn save_catalog(folder: Path, current: Catalog) { io.save("{folder}/catalog", current.encode()) }
