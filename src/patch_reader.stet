// Reads the parts of patches' files, and checks each against its checksum.
import bytes
import io
import ./file_names { file_name }
import ./grid { Square }
import ./layers { Layer, PatchId, cells_of }
import ./patch { BandEntry, Block, Directory, Page, Patch }
import ./tile { Covers }

pub data Damaged { file: Text }

pub Damaged is Shown {
  fn text(self) -> Text { "{@file} is damaged" }
}

// What a page says of a tile that hasn't been opened.
pub data ListedTile { square: Square, layers: List<Layer>, values: Block }

pub type Index = Map<Square, ListedTile>

pub spec fn is_from(listed: ListedTile, id: PatchId) -> Bool {
  every layer in listed.layers { layer.patch == id }
}

// A map may have more patches than a process may have open files.
const most_open_files = 128

pub type Reader { folder: read io.Folder, files: Map<PatchId, io.File> }

pub fn Reader.new(folder: io.Folder) -> Reader { Reader { folder, files: Map() } }

pub fn Reader.bands(edit self, source: Patch) -> List<BandEntry> {
  encoded = @read_block(source.id, source.directory)
  directory = bytes.try_decode<Directory>(encoded) else fail damaged(source.id)
  directory.bands
}

pub fn Reader.list_tiles(edit self, source: Patch, entry: BandEntry) -> List<ListedTile> {
  claim if succeeds {
    every listed in result {
      listed.square.band == entry.band and is_from(listed, source.id)
    }
  }

  page = bytes.try_decode<Page>(@read_block(source.id, entry.page)) else fail damaged(source.id)
  page.tiles.map(listed => ListedTile {
    square: Square { band: entry.band, column: listed.column },
    layers: listed.layers.map(layer => Layer {
      patch: source.id,
      stamp: layer.stamp,
      cells: layer.cells.mask(),
    }),
    values: listed.values,
  })
}

// Reads all of a patch's pages, and none of its tiles.
pub fn Reader.index(edit self, source: Patch) -> Index {
  var index = Index()
  for band in @bands(source) {
    for listed in @list_tiles(source, band) {
      if index.put(listed.square, listed) is not none { fail damaged(source.id) }
    }
  }

  index
}

pub fn Reader.open_tile(edit self, source: Patch, listed: ListedTile) -> Covers {
  cells = cells_of(listed.layers)
  slots = patch.slots_of(source.kind, source.bounds, listed.square, cells)
  encoded = @read_block(source.id, listed.values)
  patch.decode_tile(encoded, slots, cells) else fail damaged(source.id)
}

// Reads these patches in full, and fails for the lowest that's damaged or missing.
pub fn verify_all(folder: io.Folder, patches: [Patch]) {
  claim if succeeds {
    every each in patches { Reader.verify(_, each) returned _ }
  }

  var reader = Reader(folder)
  for each in patches.sorted_by(listed => listed.id) { reader.verify(each) }
}

// Opens every tile of a patch, so it fails if any part of the file is damaged.
pub fn Reader.verify(edit self, source: Patch) {
  claim if succeeds {
    any Reader.bands(_, asked) returned bands {
      asked == source and every band in bands { Reader.verify_band(_, source, band) returned _ }
    }
  }

  bands = @bands(source)
  for at, band in bands {
    invariant every done in bands[..at] { Reader.verify_band(_, source, done) returned _ }

    @verify_band(source, band)
  }
}

fn Reader.verify_band(edit self, source: Patch, band: BandEntry) {
  claim if succeeds {
    any Reader.list_tiles(_, asked, entry) returned all {
      asked == source
        and entry == band
        and every listed in all { Reader.open_tile(_, source, listed) returned _ }
    }
  }

  tiles = @list_tiles(source, band)
  for at, listed in tiles {
    invariant every done in tiles[..at] { Reader.open_tile(_, source, done) returned _ }

    _ = @open_tile(source, listed)
  }
}

fn Reader.read_block(edit self, id: PatchId, block: Block) -> List<u8> {
  if not @files.has(id) { @open_file(id) }
  file = @files.get(id) else panic("the file was just opened")
  contents = file.read_exact(block.at, block.size) else fail damaged(id)
  if patch.checksum(contents) != block.checksum { fail damaged(id) }
  contents
}

fn Reader.open_file(edit self, id: PatchId) {
  if @files.size == most_open_files { @files.clear() }
  file = open_patch_or_draft(@folder, id)
  if file.read_exact(0, patch.magic.size) != patch.magic.bytes { fail damaged(id) }
  @files[id] = file
}

// A draft may be renamed at any moment, so the patch's own name is tried both first and last.
fn open_patch_or_draft(folder: io.Folder, id: PatchId) -> io.File {
  folder.open(file_name(:patch, id)) catch io.Error { reason: :missing, .. } {
    folder.open(file_name(:draft, id)) catch io.Error { reason: :missing, .. } {
      folder.open(file_name(:patch, id))
    }
  }
}

fn damaged(id: PatchId) -> Damaged { Damaged { file: file_name(:patch, id) } }
