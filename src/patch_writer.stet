// Writes a patch's file, a tile at a time.
import bytes
import io
import ./file_names { file_name }
import ./grid { Area, Square }
import ./layers { PatchId, Stamp, cells_of }
import ./patch { BandEntry, Block, Directory, Kind, LayerEntry, Page, Patch, TileEntry }
import ./tile { Tile }

type Writer {
  kind: Kind,
  bounds: Area,
  size: Size = patch.magic.size,
  last_square: Square? = none,
  page: List<TileEntry> = [],
  bands: List<BandEntry> = [],
  cell_count: Size = 0,
  tile_count: Size = 0,
  stamps: (Stamp, Stamp)? = none,  // the oldest and the newest
}

// Saves a draft of the tiles that `fill` gives, which have to come in the order of their squares.
// There has to be at least one. The file appears whole and durable, or not at all.
pub fn write<E>(
  folder: io.Folder,
  id: PatchId,
  kind: Kind,
  bounds: Area,
  fill: fn(fn(Tile) fails io.Error) fails E | io.Error,
) -> Patch {
  var writer = Writer { kind, bounds }, directory: Block? = none
  folder.save_with(file_name(:draft, id), out => {
    out(patch.magic)
    fill(tile => writer.add_tile(tile, out))
    writer.end_band(out)
    directory = writer.put(bytes.encode(Directory { bands: writer.bands }), out)
  })

  (oldest, newest) = writer.stamps else panic("a patch has at least one cell")
  Patch {
    id,
    kind,
    bounds,
    cell_count: writer.cell_count,
    tile_count: writer.tile_count,
    oldest,
    newest,
    directory: directory else panic("the file was saved"),
  }
}

fn Writer.add_tile(edit self, tile: Tile, out: fn([u8]) fails io.Error) {
  if @last_square is some(last) {
    if last >= tile.square { panic("tiles are written in order") }
    if last.band != tile.square.band { @end_band(out) }
  }

  cells = cells_of(tile.layers)
  slots = patch.slots_of(@kind, @bounds, tile.square, cells)
  values = @put(patch.encode_tile(tile.covers, slots), out)
  layers = tile.layers.map(layer => LayerEntry { stamp: layer.stamp, cells: layer.cells.shape() })
  @page.push(TileEntry { column: tile.square.column, values, layers })

  @last_square = tile.square
  @cell_count += cells.count()
  @tile_count += 1
  for layer in tile.layers {
    (oldest, newest) = @stamps else (layer.stamp, layer.stamp)
    @stamps = (min(oldest, layer.stamp), max(newest, layer.stamp))
  }
}

fn Writer.end_band(edit self, out: fn([u8]) fails io.Error) {
  last = @last_square else return
  page = @put(bytes.encode(Page { tiles: replace(edit @page, []) }), out)
  @bands.push(BandEntry { band: last.band, page })
}

fn Writer.put(edit self, contents: [u8], out: fn([u8]) fails io.Error) -> Block {
  out(contents)
  block = Block { at: @size, size: contents.size, checksum: patch.checksum(contents) }
  @size += contents.size
  block
}
