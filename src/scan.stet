// Reads what some patches show in an area, a square at a time. It only holds one band's pages.
import io
import time
import ./cover { Cover }
import ./grid { Area, Spot, Square, SquareIndex, side }
import ./layers { Layer, PatchId, comes_from, is_newest, is_surveyed, none_newer, uncover }
import ./mask { Mask }
import ./patch { BandEntry, Patch }
import ./patch_reader { ListedTile, Reader, is_from }
import ./tile { Covers, Tile, assemble, tiles_to_open }

pub type Scan {
  reader: Reader,
  patches: List<Patch>,
  area: Area,
  // Later surveys are passed over. An old join's tile may hold them beside earlier ones.
  as_of: time.Date?,
  pages: Deque<PendingPage>,  // by band
  tiles: Deque<PendingTile>,  // of the current band, by column
  pub readonly opened_count: Size = 0,
  pub readonly buried_count: Size = 0,  // tiles that have cells in the area, and weren't opened
}
  claim is_by_band(@pages.items())
  claim is_in_order(@tiles.items())
  claim every pending in @tiles.items() { has_its_source(pending, @patches) }
  claim every method {
    @area == old @area and @patches == old @patches and @as_of == old @as_of
  }

spec fn has_its_source(pending: PendingTile, patches: [Patch]) -> Bool {
  pending.source < patches.size and is_from(pending.listed, patches[pending.source].id)
}

spec fn is_by_band(pages: [PendingPage]) -> Bool {
  every j in 0..pages.size, i in 0..j { pages[i].entry.band <= pages[j].entry.band }
}

// Says that the tiles are of one band, and go from left to right.
spec fn is_in_order(tiles: [PendingTile]) -> Bool {
  every j in 0..tiles.size, i in 0..j {
    tiles[i].listed.square.band == tiles[j].listed.square.band
      and tiles[i].listed.square.column <= tiles[j].listed.square.column
  }
}

// `source` is a position in `patches`.
data PendingPage { source: Size, entry: BandEntry }
data PendingTile { source: Size, listed: ListedTile }

pub fn Scan.new(folder: io.Folder, patches: [Patch], area: Area, as_of: time.Date? = none) -> Scan {
  claim if succeeds {
    result.patches == patches
      and result.area == area
      and result.as_of == as_of
      and result.tiles.is_empty()
  }

  // No page that may have a cell of the area is left out.
  claim if succeeds {
    every source, candidate in patches {
      if candidate.bounds.overlap(area) is not none {
        has_pages(result.pages.items(), source, candidate, area)
      }
    }
  }

  var reader = Reader(folder), found = List<PendingPage>()
  for source, candidate in patches {
    invariant every done in 0..source {
      if patches[done].bounds.overlap(area) is not none {
        has_pages(found, done, patches[done], area)
      }
    }

    if candidate.bounds.overlap(area) is none { continue }
    add_pages(edit found, source, reader.bands(candidate), area)
  }

  found.sort_by_int(page => page.entry.band)
  Scan { reader, patches, area, as_of, pages: Deque.of(found), tiles: Deque() }
}

spec fn has_pages(pages: [PendingPage], source: Int, candidate: Patch, area: Area) -> Bool {
  any Reader.bands(_, asked) returned entries {
    asked == candidate and every entry in entries {
      if crosses(entry.band, area.top, area.bottom) {
        any page in pages { page.source == source and page.entry == entry }
      }
    }
  }
}

fn add_pages(edit found: List<PendingPage>, source: Size, entries: [BandEntry], area: Area) {
  claim every page in old found { found.has(page) }
  claim every entry in entries {
    if crosses(entry.band, area.top, area.bottom) {
      any page in found { page.source == source and page.entry == entry }
    }
  }

  for entry in entries {
    if area.meets_band(entry.band) { found.push(PendingPage { source, entry }) }
  }
}

// Returns the next square that has a surveyed cell in the area, or none at the end.
pub fn Scan.next(edit self) -> Tile? {
  // It returns the first square that shows anything, and only ends when nothing is left.
  claim before Scan.read_square(_) {
    every Scan.read_square(_) returned shown { shown.layers.is_empty() }
  }

  claim if succeeds {
    match result {
      some(shown) => last Scan.read_square(_) returned read and identical(read, shown)
      none => @pages.is_empty()
        and @tiles.is_empty()
        and every Scan.read_square(_) returned shown { shown.layers.is_empty() }
    }
  }

  // It never shows a value that was surveyed after the day that was asked for.
  claim if succeeds and result is some(shown) { has_nothing_after(shown, @as_of) }

  loop {
    while @tiles.is_empty() { @list_band((try @pages.first()).entry.band) }
    shown = @read_square()
    if not shown.layers.is_empty() { return shown }
  }
}

pub spec fn has_nothing_after(shown: Tile, as_of: time.Date?) -> Bool {
  every layer in shown.layers {
    if as_of is some(day) { not (layer.stamp.date > day) }
  }
}

// Takes all the pages of the next band, and queues their tiles that may have a cell of the area.
fn Scan.list_band(edit self, band: SquareIndex) {
  proved require @tiles.is_empty() and @pages.first() is some(first) and first.entry.band == band
  claim if succeeds {
    every page in (old @pages).items() {
      if page.entry.band == band {
        has_tiles(@tiles.items(), page, @patches, @area)
      } else {
        @pages.items().has(page)
      }
    }
  }

  claim if succeeds {
    every page in @pages.items() { page.entry.band > band }
  }

  var found = List<PendingTile>()
  spec var taken = 0
  while @pages.first() is some(page) and page.entry.band == band {
    invariant 0 <= taken <= (old @pages).size and @pages.items() == (old @pages).items()[taken..]
    invariant every done in (old @pages).items()[..taken] {
      done.entry.band == band and has_tiles(found, done, @patches, @area)
    }

    invariant every pending in found {
      pending.listed.square.band == band and has_its_source(pending, @patches)
    }

    add_tiles(edit found, page.source, @reader.list_tiles(@patches[page.source], page.entry), @area)
    _ = @pages.pop_front()
    spec taken += 1
  }

  found.sort_by_int(pending => pending.listed.square.column)
  @tiles = Deque.of(found)
}

spec fn has_tiles(tiles: [PendingTile], page: PendingPage, patches: [Patch], area: Area) -> Bool {
  any Reader.list_tiles(_, source, entry) returned all {
    patches.get(page.source) == source and entry == page.entry and every listed in all {
      if crosses(listed.square.column, area.left, area.right) {
        any pending in tiles { pending.source == page.source and pending.listed == listed }
      }
    }
  }
}

fn add_tiles(edit found: List<PendingTile>, source: Size, take all: List<ListedTile>, area: Area) {
  claim every pending in old found { found.has(pending) }
  claim every pending in found {
    (old found).has(pending) or (pending.source == source and all.has(pending.listed))
  }

  claim every listed in all {
    if crosses(listed.square.column, area.left, area.right) {
      any pending in found { pending.source == source and pending.listed == listed }
    }
  }

  for listed in take all {
    if area.meets_column(listed.square.column) { found.push(PendingTile { source, listed }) }
  }
}

// Says that this row or column of squares has a cell from `first` to `last`.
spec fn crosses(index: Int, first: Int, last: Int) -> Bool {
  index * side <= last and first < index * side + side
}

spec fn layers_in(tiles: [PendingTile], square: Square, as_of: time.Date?) -> [Layer] {
  tiles
    .filter(pending => pending.listed.square == square)
    .flat_map(pending => pending.listed.layers)
    .filter(layer => not (as_of is some(day) and layer.stamp.date > day))
}

// Says that the patch's tile for this square was opened, and had this cover for the cell.
spec fn was_read(id: PatchId, square: Square, spot: Spot, cover: Cover?) -> Bool {
  any Reader.open_tile(_, source, listed) returned covers {
    source.id == id and listed.square == square and covers[spot] == cover
  }
}

// Takes all the tiles of the next square, and returns what they show in the area.
fn Scan.read_square(edit self) -> Tile {
  require not @tiles.is_empty()
  spec place = (old @tiles).items()[0].listed.square
  spec stack = layers_in((old @tiles).items(), place, old @as_of)
  spec area = old @area

  claim if succeeds {
    result.square == place
      and identical(
        @tiles.items(),
        (old @tiles).items().filter(pending => pending.listed.square != place),
      )
  }

  // A cell has a reading just if it's in the area and was surveyed.
  claim if succeeds {
    every spot: Spot {
      is_surveyed(result.layers, spot)
        == (area.has(place.x(spot), place.y(spot)) and is_surveyed(stack, spot))
    }
  }

  // That's from its newest survey, with the cover that was read from that survey's patch.
  claim if succeeds {
    every shown in result.layers, spot: Spot {
      if shown.cells.has(spot) {
        comes_from(stack, spot, shown)
          and none_newer(stack, spot, shown.stamp)
          and was_read(shown.patch, place, spot, result.covers[spot])
      }
    }
  }

  claim if succeeds { has_nothing_after(result, @as_of) }

  // A tile is only opened if it has the newest survey of a cell in the area.
  claim before Reader.open_tile(_, source, listed) {
    listed.square == place and any layer in stack, spot: Spot {
      layer.patch == source.id
        and area.has(place.x(spot), place.y(spot))
        and is_newest(stack, layer, spot)
    }
  }

  square = @tiles[0].listed.square
  taken = take_square(edit @tiles, square)
  wanted = Mask.of_area(square, @area)
  var counted = taken.flat_map(pending => pending.listed.layers)
  counted.retain(layer => layer.stamp.counts_as_of(@as_of))
  shown = uncover(counted, wanted)
  needed = tiles_to_open(shown)
  var opened = Map<PatchId, Covers>()
  for pending in taken {
    invariant every id, covers in opened, spot: Spot { was_read(id, square, spot, covers[spot]) }

    source = @patches[pending.source]
    if needed.has(source.id) {
      opened[source.id] = @reader.open_tile(source, pending.listed)
      @opened_count += 1
    } else if has_any_of(pending.listed, wanted, @as_of) {
      @buried_count += 1
    }
  }

  assemble(square, shown, opened)
}

fn has_any_of(listed: ListedTile, wanted: Mask, as_of: time.Date?) -> Bool {
  listed.layers.any(layer => layer.stamp.counts_as_of(as_of) and layer.cells.overlaps(wanted))
}

fn take_square(edit tiles: Deque<PendingTile>, square: Square) -> List<PendingTile> {
  proved require is_in_order(tiles.items())
    and tiles.size > 0
    and tiles.items()[0].listed.square == square
  claim identical(result, (old tiles).items().filter(pending => pending.listed.square == square))
  claim identical(
    tiles.items(),
    (old tiles).items().filter(pending => pending.listed.square != square),
  )
  claim is_in_order(tiles.items())

  var taken = List<PendingTile>()
  while tiles.first() is some(pending) and pending.listed.square == square {
    invariant identical(taken + tiles.items(), (old tiles).items())

    taken.push(tiles.pop_front() else panic("there's a first tile"))
  }

  proof filters_a_run(taken, tiles.items(), square)
  taken
}

proof fn filters_a_run(run: [PendingTile], rest: [PendingTile], square: Square) {
  require every pending in run { pending.listed.square == square }
  require every pending in rest { pending.listed.square != square }
  claim identical((run + rest).filter(pending => pending.listed.square == square), run)
  claim identical((run + rest).filter(pending => pending.listed.square != square), rest)

  prove run.filter(pending => pending.listed.square != square).size == 0
  prove identical(rest.filter(pending => pending.listed.square != square), rest)
}
