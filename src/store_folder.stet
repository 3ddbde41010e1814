// A map's folder, which holds the file `catalog` and the folder `patches`.
//
// Changes take turns by a lock on the map's folder. Reads don't wait for them. They share a lock on
// `patches`, which only puts off the removal of files that they may still need.
part of store

pub table FolderError | message: Str {
  no_map              | "there's no map in that folder"
  has_map             | "that folder already holds a map"
}

pub FolderError is Shown {
  fn text(self) -> Text { @message }
}

pub data OlderCatalog { first_later: Text }

pub OlderCatalog is Shown {
  fn text(self) -> Text {
    "the catalog is older than the patches, starting with {@first_later}"
  }
}

// A command opens its map once, and reaches every file through this. So it keeps to that map, even
// if the path comes to name another.
pub type MapFolder { top: io.Folder, pub readonly patches: io.Folder }

pub type Access = to_read | to_change

pub fn open(path: Path, access: Access) -> MapFolder {
  top = match access {
    :to_read => io.Folder.open_to_read(path)
    :to_change => io.Folder.open_to_edit(path)
  } catch io.Error { reason: :missing | :not_folder, .. } {
    fail FolderError.no_map
  }

  if not holds_map(top) { fail FolderError.no_map }
  MapFolder { patches: top.subfolder("patches"), top }
}

pub fn create(path: Path, width: Extent, height: Extent) {
  top = io.Folder.open_or_create(path)
  top.make_folders("patches")
  _turn = top.lock()
  if holds_map(top) { fail FolderError.has_map }
  folder = MapFolder { patches: top.subfolder("patches"), top }
  save_catalog(folder, Catalog(width, height))
}

// A map that has lost its catalog still counts, or a new one would have its patches swept away.
fn holds_map(top: io.Folder) -> Bool {
  top.exists("catalog")
    or (top.exists("patches") and list_files(top.subfolder("patches")) != Files {})
}

// Passes on the catalog as it is now. Its patches stay readable until `look` returns.
pub fn view<T: Owned, E>(folder: MapFolder, look: fn(Catalog) -> T fails E) -> T {
  _pin = folder.patches.lock(shared: true)
  look(load_catalog(folder))
}

// The numbers of each kind of file in the folder `patches`.
data Files { sealed: List<PatchId> = [], drafts: List<PatchId> = [], revisions: List<Int> = [] }

fn list_files(patches: io.Folder) -> Files {
  names = patches.list_names()
  Files {
    sealed: names.filter_map(name => number_in(name, :patch)),
    drafts: names.filter_map(name => number_in(name, :draft)),
    revisions: names.filter_map(name => number_in(name, :revision)),
  }
}

fn load_catalog(folder: MapFolder) -> Catalog {
  // No command gets a catalog that's older than a patch or a revision file in the folder.
  claim if succeeds {
    last list_files(_) returned found
      and every id in found.sealed { id < result.next_id }
      and every revision in found.revisions { revision <= result.revision }
  }

  // The folder is listed first, or a change that ended in between would make the catalog look old.
  found = list_files(folder.patches)
  stored = catalog.decode(read_catalog(folder)) else fail Damaged { file: "the catalog" }
  if found.sealed.filter(id => id >= stored.next_id).min() is some(id) {
    fail OlderCatalog { first_later: file_name(:patch, id) }
  }

  if found.revisions.filter(revision => revision > stored.revision).min() is some(revision) {
    fail OlderCatalog { first_later: file_name(:revision, revision) }
  }

  stored
}

fn read_catalog(folder: MapFolder) -> List<u8> { folder.top.read("catalog") }

fn save_catalog(folder: MapFolder, current: Catalog) {
  folder.top.save("catalog", current.encode())
}
