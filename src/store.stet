// The steps that make a change to a map safe.
//
// A change writes its new patches as drafts, and takes effect all at once, when the catalog is
// replaced. Only then are the drafts sealed, by giving them patches' names. So all that a crash can
// leave unlisted is a draft, and a sealed patch that's later than the catalog shows that an older
// catalog has been put back. A withdrawal or a reinstatement writes no patch, so it's sealed by an
// empty `.revision` file, whose number is the catalog's revision.
//
// Opening the folder and removing leftovers are parts of this module, so that no command can save a
// catalog or remove a file except through here.
part store_folder, store_leftovers

import file_trees
import io
import ./catalog { Catalog }
import ./file_names { file_name, number_in }
import ./grid { Extent }
import ./layers { PatchId }
import ./patch_reader { Damaged, Reader }
import ./patch_writer

pub data Replaced {}

pub Replaced is Shown {
  fn text(self) -> Text { "the map was replaced while this command ran" }
}

// Every change goes through here. `work` writes any new patches, and lists them in the catalog.
pub fn change<T: Owned, E>(folder: MapFolder, work: fn(edit Catalog) -> T fails E) -> T {
  // A patch's file is only removed once a catalog has been saved that gave out its number, and no
  // longer keeps it. So it's never removed for being later than the catalog.
  claim before remove_patch(_, id) {
    last save_catalog(_, saved) returned _ and id < saved.next_id and not saved.keeps(id)
  }

  // And only once each patch of that catalog has been found, with the checksum that it expects.
  claim before remove_patch(_) {
    last save_catalog(_, saved) returned _
      and every listed in saved.patches { Reader.bands(_, listed) returned _ }
  }

  // A patch that's kept never loses its only file.
  claim before remove_draft(_, id) {
    last load_catalog(_) returned stored
      and (not stored.keeps(id) or last is_sealed(_, id) returned true)
  }

  claim never uses io.Folder.remove except [remove_patch, remove_draft, remove_temps]

  // Nothing is touched until the catalog has been found to be as late as the patches.
  claim before discard_unfinished(_, stored) { last load_catalog(_) returned was and stored == was }
  claim before save_catalog(_) { load_catalog returned _ }

  // A patch is only sealed once a catalog that keeps it is safely on disk. So wherever a change
  // stops, it leaves no patch that's later than the catalog.
  claim before seal(_, id) { last save_catalog(_, saved) returned _ and saved.keeps(id) }

  // The same goes for a revision file.
  claim before seal_revision(_, revision) {
    last save_catalog(_, saved) returned _ and saved.revision == revision
  }

  _turn = folder.top.lock()
  var current = load_catalog(folder)

  // What earlier changes left behind goes first, since this one may need the room.
  discard_unfinished(folder, current)
  left = list_files(folder.patches)
  if not (unused_ids(left, current) + left.drafts).is_empty()
      or lacks_revision_file(left, current) {
    commit(folder, current)
  }

  {
    // No lock keeps someone from copying another map over this one, which mustn't be saved over.
    began_with = read_catalog(folder)
    outcome = work(edit current)
    if read_catalog(folder) != began_with { fail Replaced {} }
    commit(folder, current)
    outcome
  } catch e {
    // A save that failed may still have taken effect, so this goes by the catalog on disk.
    discard_unfinished(folder, load_catalog(folder) catch _ { fail e })
    fail e
  }
}

// Saves the catalog, seals the change, and only then removes what's no longer needed.
fn commit(folder: MapFolder, current: Catalog) {
  claim before save_catalog(_, saved) { saved == current }
  claim if succeeds {
    after seal(_) returned _ { io.Folder.sync returned _ }
  }

  // A patch's file is only removed once a catalog that doesn't keep it is safely on disk.
  claim before remove_patch(_, id) {
    last save_catalog(_, saved) returned _
      and id < saved.next_id
      and not saved.keeps(id)
      and every listed in saved.patches { Reader.bands(_, listed) returned _ }
  }

  save_catalog(folder, current)

  // Until it's sealed for good, a change isn't safe from an older catalog, so this has to succeed.
  found = list_files(folder.patches)
  for id in found.drafts {
    if awaits_seal(folder, current, id) { seal(folder, id) }
  }

  if lacks_revision_file(found, current) { seal_revision(folder, current.revision) }
  folder.patches.sync()

  // The catalog has been saved, so this mustn't be reported as failed.
  sweep(folder, found, current) catch e { warn_of_leftovers(e) }
}

fn awaits_seal(folder: MapFolder, current: Catalog, draft: PatchId) -> Bool {
  current.keeps(draft) and not is_sealed(folder, draft)
}

fn lacks_revision_file(found: Files, current: Catalog) -> Bool {
  current.revision > 0 and not found.revisions.any(revision => revision == current.revision)
}

fn is_sealed(folder: MapFolder, id: PatchId) -> Bool {
  folder.patches.exists(file_name(:patch, id))
}

// The draft's contents are already durable. Its new name isn't until the folder has been synced.
fn seal(folder: MapFolder, id: PatchId) {
  folder.patches.rename_new(file_name(:draft, id), file_name(:patch, id), durable: false)
}

fn seal_revision(folder: MapFolder, revision: Int) {
  folder.patches.save(file_name(:revision, revision), "")
}

// Says that no patch has been removed since a new one was written.
pub spec fn keeps_new_files() -> Bool {
  after patch_writer.write(_) returned _ { remove_patch never called }
}
