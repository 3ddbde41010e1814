// A map's folder, which holds the file `catalog` and the folder `patches`.
//
// A change writes its new patches first, and then takes effect all at once, when the catalog is
// replaced. Changes take turns by a lock on the map's folder. Reads don't wait for them. They share
// a lock on `patches`, which only puts off the removal of files that they may still need.
import io
import ./catalog { Catalog }
import ./grid { Extent }
import ./layers { PatchId }
import ./patch_reader { Damaged }

pub table FolderError | message: Str {
  no_map              | "there's no map in that folder"
  has_map             | "that folder already holds a map"
}

pub FolderError is Shown {
  fn text(self) -> Text { @message }
}

pub fn patches_folder(folder: Path) -> Path { "{folder}/patches" }

pub fn create(folder: Path, width: Extent, height: Extent) {
  io.make_folders(patches_folder(folder))
  _turn = io.lock("{folder}/")

  // If a catalog has been lost, a new one would have its patches swept away.
  if io.exists("{folder}/catalog") or not stored_ids(folder).is_empty() { fail FolderError.has_map }
  save_catalog(folder, Catalog { width, height })
}

// Passes on the catalog as it is now. Its patches stay readable until `look` returns.
pub fn view<E>(folder: Path, look: fn(Catalog) fails E) {
  _pin = io.lock("{patches_folder(folder)}/", shared: true) catch e { fail_to_open(e) }
  look(load_catalog(folder))
}

// Every change goes through here. `work` writes any new patches, and lists them in the catalog.
pub fn change<E>(folder: Path, work: fn(edit Catalog) fails E) {
  _turn = io.lock("{folder}/") catch e { fail_to_open(e) }
  var current = load_catalog(folder)
  work(edit current)
  commit(folder, current)
}

fn commit(folder: Path, current: Catalog) {
  // A patch's file is only removed once a catalog that doesn't list it is safely on disk.
  claim before remove_patch(_, id) {
    last save_catalog(_, saved) returned _ and not saved.lists(id)
  }

  save_catalog(folder, current)

  // The change has been made, so it mustn't be reported as failed.
  sweep(folder, current) catch e { Log.line("fuelmap: unused patches weren't removed: {e}") }
}

// Removes the patches that were joined, and any that a crash left unlisted. If a read is under way,
// they're left for the next change.
fn sweep(folder: Path, current: Catalog) {
  unlisted = stored_ids(folder).filter(id => not current.lists(id))
  if unlisted.is_empty() { return }
  _no_reads = io.lock("{patches_folder(folder)}/", 0s) catch io.Error { reason: :busy, .. } {
    return
  }

  for id in unlisted { remove_patch(folder, id) }
}

fn remove_patch(folder: Path, id: PatchId) {
  io.remove("{patches_folder(folder)}/{patch_reader.file_name(id)}", durable: false)
}

fn stored_ids(folder: Path) -> List<PatchId> {
  io.list_names(patches_folder(folder)).filter_map(name => patch_reader.id_in_file_name(name))
}

fn load_catalog(folder: Path) -> Catalog {
  contents = io.read("{folder}/catalog") catch e { fail_to_open(e) }
  catalog.decode(contents) else fail Damaged { file: "the catalog" }
}

fn save_catalog(folder: Path, current: Catalog) { io.save("{folder}/catalog", current.encode()) }

fn fail_to_open(e: io.Error) -> never {
  if e.reason is :missing { fail FolderError.no_map }
  fail e
}
