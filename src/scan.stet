// Reads what some patches show in an area, a square at a time. It only holds one band's pages.
import ./grid { Area, SquareIndex, side }
import ./layers { PatchId, cells_of, uncover }
import ./mask { Mask }
import ./patch { BandEntry, Patch }
import ./patch_reader { ListedTile, Reader }
import ./tile { Covers, Tile, assemble, tiles_to_open }

pub type Scan {
  reader: Reader,
  patches: List<Patch>,
  area: Area,
  pages: Deque<PendingPage>,  // by band
  tiles: Deque<PendingTile>,  // of the current band, by column
  pub readonly opened_count: Size = 0,
  pub readonly buried_count: Size = 0,  // tiles that have cells in the area, and weren't opened
}

// `source` is a position in `patches`.
data PendingPage { source: Size, entry: BandEntry }
data PendingTile { source: Size, listed: ListedTile }

pub fn Scan.new(folder: Path, patches: [Patch], area: Area) -> Scan {
  var reader = Reader(folder), found = List<PendingPage>()
  for source, candidate in patches {
    if candidate.bounds.overlap(area) is none { continue }
    for entry in reader.bands(candidate) {
      if area.top / side <= entry.band <= area.bottom / side {
        found.push(PendingPage { source, entry })
      }
    }
  }

  found.sort_by_int(page => page.entry.band)
  Scan { reader, patches, area, pages: Deque.of(found), tiles: Deque() }
}

// Returns the next square that has a surveyed cell in the area, or none at the end.
pub fn Scan.next(edit self) -> Tile? {
  loop {
    while @tiles.is_empty() { @list_band((try @pages.first()).entry.band) }
    shown = @read_square()
    if not shown.layers.is_empty() { return shown }
  }
}

fn Scan.list_band(edit self, band: SquareIndex) {
  var found = List<PendingTile>()
  while @pages.first() is some(page) and page.entry.band == band {
    for listed in @reader.list_tiles(@patches[page.source], page.entry) {
      if @area.left / side <= listed.square.column <= @area.right / side {
        found.push(PendingTile { source: page.source, listed })
      }
    }

    _ = @pages.pop_front()
  }

  found.sort_by_int(pending => pending.listed.square.column)
  @tiles = Deque.of(found)
}

fn Scan.read_square(edit self) -> Tile {
  square = @tiles[0].listed.square
  var pile = List<PendingTile>()
  while @tiles.first() is some(pending) and pending.listed.square == square {
    pile.push(@tiles.pop_front() else panic("there's a first tile"))
  }

  wanted = Mask.of_area(square, @area)
  shown = uncover(pile.flat_map(pending => pending.listed.layers), wanted)
  needed = tiles_to_open(shown)
  var opened = Map<PatchId, Covers>()
  for pending in pile {
    source = @patches[pending.source]
    if needed.has(source.id) {
      opened[source.id] = @reader.open_tile(source, pending.listed)
      @opened_count += 1
    } else if cells_of(pending.listed.layers).overlaps(wanted) {
      @buried_count += 1
    }
  }

  assemble(square, shown, opened)
}
