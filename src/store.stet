// A map's folder, which holds the file `catalog` and the folder `patches`.
//
// A change writes its new patches as drafts, and takes effect all at once, when the catalog is
// replaced. Only then are the drafts sealed, by giving them patches' names. So all that a crash can
// leave unlisted is a draft, and a sealed patch that's later than the catalog shows that an older
// catalog has been put back. A withdrawal or a reinstatement writes no patch, so it's sealed by an
// empty `.revision` file, whose number is the catalog's revision.
//
// Changes take turns by a lock on the map's folder. Reads don't wait for them. They share a lock on
// `patches`, which only puts off the removal of files that they may still need.
import file_trees
import io
import ./catalog { Catalog }
import ./file_names { file_name, number_in }
import ./grid { Extent }
import ./layers { PatchId }
import ./patch_reader { Damaged, Reader }
import ./patch_writer

pub table FolderError | message: Str {
  no_map              | "there's no map in that folder"
  has_map             | "that folder already holds a map"
}

pub FolderError is Shown {
  fn text(self) -> Text { @message }
}

pub data OlderCatalog { first_later: Text }

pub OlderCatalog is Shown {
  fn text(self) -> Text {
    "the catalog is older than the patches, starting with {@first_later}"
  }
}

pub data Replaced {}

pub Replaced is Shown {
  fn text(self) -> Text { "the map was replaced while this command ran" }
}

// A command opens its map once, and reaches every file through this. So it keeps to that map, even
// if the path comes to name another.
pub type MapFolder { top: io.Folder, pub readonly patches: io.Folder }

pub type Access = to_read | to_change

pub fn open(path: Path, access: Access) -> MapFolder {
  top = match access {
    :to_read => io.Folder.open_to_read(path)
    :to_change => io.Folder.open_to_edit(path)
  } catch io.Error { reason: :missing | :not_folder, .. } {
    fail FolderError.no_map
  }

  if not holds_map(top) { fail FolderError.no_map }
  MapFolder { patches: top.subfolder("patches"), top }
}

pub fn create(path: Path, width: Extent, height: Extent) {
  top = io.Folder.open_or_create(path)
  top.make_folders("patches")
  _turn = top.lock()
  if holds_map(top) { fail FolderError.has_map }
  folder = MapFolder { patches: top.subfolder("patches"), top }
  save_catalog(folder, Catalog(width, height))
}

// A map that has lost its catalog still counts, or a new one would have its patches swept away.
fn holds_map(top: io.Folder) -> Bool {
  top.exists("catalog")
    or (top.exists("patches") and list_files(top.subfolder("patches")) != Files {})
}

// Passes on the catalog as it is now. Its patches stay readable until `look` returns.
pub fn view<T: Owned, E>(folder: MapFolder, look: fn(Catalog) -> T fails E) -> T {
  _pin = folder.patches.lock(shared: true)
  look(load_catalog(folder))
}

// Says that no patch has been removed since a new one was written.
pub spec fn keeps_new_files() -> Bool {
  after patch_writer.write(_) returned _ { remove_patch never called }
}

// Every change goes through here. `work` writes any new patches, and lists them in the catalog.
pub fn change<T: Owned, E>(folder: MapFolder, work: fn(edit Catalog) -> T fails E) -> T {
  // A patch's file is only removed once a catalog has been saved that gave out its number, and no
  // longer keeps it. So it's never removed for being later than the catalog.
  claim before remove_patch(_, id) {
    last save_catalog(_, saved) returned _ and id < saved.next_id and not saved.keeps(id)
  }

  // And only once each patch of that catalog has been found, with the checksum that it expects.
  claim before remove_patch(_) {
    last save_catalog(_, saved) returned _
      and every listed in saved.patches { Reader.bands(_, listed) returned _ }
  }

  // A patch that's kept never loses its only file.
  claim before remove_draft(_, id) {
    last load_catalog(_) returned stored
      and (not stored.keeps(id) or last is_sealed(_, id) returned true)
  }

  claim never uses io.Folder.remove except [remove_patch, remove_draft, remove_temps]

  // Nothing is touched until the catalog has been found to be as late as the patches.
  claim before discard_unfinished(_, stored) { last load_catalog(_) returned was and stored == was }
  claim before save_catalog(_) { load_catalog returned _ }

  // A patch is only sealed once a catalog that keeps it is safely on disk. So wherever a change
  // stops, it leaves no patch that's later than the catalog.
  claim before seal(_, id) { last save_catalog(_, saved) returned _ and saved.keeps(id) }

  // The same goes for a revision file.
  claim before seal_revision(_, revision) {
    last save_catalog(_, saved) returned _ and saved.revision == revision
  }

  _turn = folder.top.lock()
  var current = load_catalog(folder)

  // What earlier changes left behind goes first, since this one may need the room.
  discard_unfinished(folder, current)
  left = list_files(folder.patches)
  if not (unused_ids(left, current) + left.drafts).is_empty()
      or lacks_revision_file(left, current) {
    commit(folder, current)
  }

  {
    // No lock keeps someone from copying another map over this one, which mustn't be saved over.
    began_with = read_catalog(folder)
    outcome = work(edit current)
    if read_catalog(folder) != began_with { fail Replaced {} }
    commit(folder, current)
    outcome
  } catch e {
    // A save that failed may still have taken effect, so this goes by the catalog on disk.
    discard_unfinished(folder, load_catalog(folder) catch _ { fail e })
    fail e
  }
}

// Removes the drafts of changes that never took effect, and those that came back with a backup. No
// read can be using them, and a power cut can't bring back a catalog that needs them.
fn discard_unfinished(folder: MapFolder, stored: Catalog) {
  {
    remove_temps(folder)
    for id in list_files(folder.patches).drafts {
      if not awaits_seal(folder, stored, id) { remove_draft(folder, id) }
    }
  } catch e {
    warn_of_leftovers(e)
  }
}

fn awaits_seal(folder: MapFolder, current: Catalog, draft: PatchId) -> Bool {
  current.keeps(draft) and not is_sealed(folder, draft)
}

fn lacks_revision_file(found: Files, current: Catalog) -> Bool {
  current.revision > 0 and not found.revisions.any(revision => revision == current.revision)
}

fn is_sealed(folder: MapFolder, id: PatchId) -> Bool {
  folder.patches.exists(file_name(:patch, id))
}

fn warn_of_leftovers<E: Shown>(e: E) { Log.line("fuelmap: unused patches weren't removed: {e}") }

fn commit(folder: MapFolder, current: Catalog) {
  claim before save_catalog(_, saved) { saved == current }
  claim if succeeds {
    after seal(_) returned _ { io.Folder.sync returned _ }
  }

  // A patch's file is only removed once a catalog that doesn't keep it is safely on disk.
  claim before remove_patch(_, id) {
    last save_catalog(_, saved) returned _
      and id < saved.next_id
      and not saved.keeps(id)
      and every listed in saved.patches { Reader.bands(_, listed) returned _ }
  }

  save_catalog(folder, current)

  // Until it's sealed for good, a change isn't safe from an older catalog, so this has to succeed.
  found = list_files(folder.patches)
  for id in found.drafts {
    if awaits_seal(folder, current, id) { seal(folder, id) }
  }

  if lacks_revision_file(found, current) { seal_revision(folder, current.revision) }
  folder.patches.sync()

  // The catalog has been saved, so this mustn't be reported as failed.
  sweep(folder, found, current) catch e { warn_of_leftovers(e) }
}

// Removes the joins that are no longer used. If a read is under way, they wait for the next change.
fn sweep(folder: MapFolder, found: Files, current: Catalog) {
  unused = unused_ids(found, current)
  if unused.is_empty() { return }

  // A catalog that doesn't match its own patches can't be trusted on which others were joined.
  var reader = Reader(folder.patches)
  for listed in current.patches { _ = reader.bands(listed) }

  _no_reads = folder.patches.lock(0s) catch io.Error { reason: :busy, .. } { return }
  for id in unused { remove_patch(folder, id) }
}

// The draft's contents are already durable. Its new name isn't until the folder has been synced.
fn seal(folder: MapFolder, id: PatchId) {
  folder.patches.rename_new(file_name(:draft, id), file_name(:patch, id), durable: false)
}

fn seal_revision(folder: MapFolder, revision: Int) {
  folder.patches.save(file_name(:revision, revision), "")
}

fn remove_draft(folder: MapFolder, id: PatchId) {
  folder.patches.remove(file_name(:draft, id), durable: false)
}

fn remove_patch(folder: MapFolder, id: PatchId) {
  folder.patches.remove(file_name(:patch, id), durable: false)
}

// Removes what's left of saves that were killed. Only a change saves here, and it's this one's
// turn.
fn remove_temps(folder: MapFolder) {
  for name in folder.patches.list_names() {
    if file_trees.is_unfinished(name) { folder.patches.remove(name, durable: false) }
  }
}

// The numbers of each kind of file in the folder `patches`.
data Files { sealed: List<PatchId> = [], drafts: List<PatchId> = [], revisions: List<Int> = [] }

fn list_files(patches: io.Folder) -> Files {
  names = patches.list_names()
  Files {
    sealed: names.filter_map(name => number_in(name, :patch)),
    drafts: names.filter_map(name => number_in(name, :draft)),
    revisions: names.filter_map(name => number_in(name, :revision)),
  }
}

// Returns the patches that the catalog has let go of, and that still have their files.
fn unused_ids(found: Files, current: Catalog) -> List<PatchId> {
  claim every id in result { id < current.next_id and not current.keeps(id) }

  kept = current.kept_ids()
  found.sealed.filter(id => id < current.next_id and not kept.has(id))
}

fn load_catalog(folder: MapFolder) -> Catalog {
  // No command gets a catalog that's older than a patch or a revision file in the folder.
  claim if succeeds {
    last list_files(_) returned found
      and every id in found.sealed { id < result.next_id }
      and every revision in found.revisions { revision <= result.revision }
  }

  // The folder is listed first, or a change that ended in between would make the catalog look old.
  found = list_files(folder.patches)
  stored = catalog.decode(read_catalog(folder)) else fail Damaged { file: "the catalog" }
  if found.sealed.filter(id => id >= stored.next_id).min() is some(id) {
    fail OlderCatalog { first_later: file_name(:patch, id) }
  }

  if found.revisions.filter(revision => revision > stored.revision).min() is some(revision) {
    fail OlderCatalog { first_later: file_name(:revision, revision) }
  }

  stored
}

fn read_catalog(folder: MapFolder) -> List<u8> { folder.top.read("catalog") }

fn save_catalog(folder: MapFolder, current: Catalog) {
  folder.top.save("catalog", current.encode())
}
