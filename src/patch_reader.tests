import system { FakeDisk }
import ./cover { Cover }
import ./grid { Area, SquareIndex }
import ./patch { Kind }
import ./patch_writer
import ./samples { covers_of, here, layer_of }
import ./tile { Tile }

with Fs, Disk, FileInfo, FileControl = FakeDisk.new()

fn sample_tiles() -> List<Tile> {
  [(0, 0), (0, 1), (2, 1)].map(((band, column)) => Tile {
    square: Square { band: SquareIndex(band), column: SquareIndex(column) },
    layers: [layer_of(1, 9, [31]), layer_of(1, 4, [0, 63])],
    covers: covers_of(Cover(band + column), [0, 31, 63]),
  })
}

fn write_sample(kind: Kind) -> Patch {
  bounds = Area { left: 0, top: 0, right: 63, bottom: 65 }
  written = patch_writer.write(here(), 1, kind, bounds, add => {
    for each_tile in sample_tiles() { add(each_tile) }
  })

  io.rename("000001.draft", "000001.patch")
  written
}

fn read_tiles(source: Patch) -> List<Tile> {
  folder = here()
  var reader = Reader(folder), tiles = List<Tile>()
  for band in reader.bands(source) {
    for listed in reader.list_tiles(source, band) {
      covers = reader.open_tile(source, listed)
      tiles.push(Tile { square: listed.square, layers: listed.layers, covers })
    }
  }

  tiles
}

test "a patch reads back as it was written" {
  written = write_sample(each(Kind.all))
  expect read_tiles(written) == sample_tiles()
  expect (written.cell_count, written.tile_count) == (9, 3)
  expect (written.oldest.date.day, written.newest.date.day) == (4, 9)
}

test "a change to any byte is noticed, and so is a cut at any byte" {
  written = write_sample(:scattered)
  whole = io.read("000001.patch")
  for at in 0..whole.size {
    var changed = copy whole
    changed[at] ^= 1
    for contents in [changed, copy whole[..at]] {
      Fs.files["000001.patch"] = contents
      expect read_tiles(written) fails Damaged { file: "000001.patch" }
    }
  }
}

test "a patch that lists a square twice has no index" {
  written = write_sample(:scattered)
  folder = here()
  var reader = Reader(folder)
  expect reader.index(written).keys() == sample_tiles().map(each_tile => each_tile.square)

  // This adds a second directory, whose checksum is right.
  bands = reader.bands(written)
  doubled = bytes.encode(Directory { bands: bands + bands })
  whole = io.read("000001.patch")
  io.save("000001.patch", whole + doubled)
  directory = Block { at: whole.size, size: doubled.size, checksum: patch.checksum(doubled) }
  reader = Reader(folder)
  expect reader.index(Patch { ..written, directory }) fails Damaged { file: "000001.patch" }
}
