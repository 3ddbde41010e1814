// The surveyed cells of one square, and how several patches' tiles add up to what the map shows.
import ./cover { Cover }
import ./grid { Spot, Square, spot_count }
import ./layers { Layer, PatchId, Stamp, is_flat, is_surveyed }
import ./mask { Mask }

// The value of each cell in a square, which is none unless it was surveyed.
pub type Covers = [Cover?; spot_count]

pub fn no_covers() -> Covers { [none; spot_count] }

// No cell is in two of the layers.
pub data Tile { square: Square, layers: List<Layer>, covers: Covers }

pub data Reading { cover: Cover, stamp: Stamp }

// Returns none for a cell that nobody surveyed.
pub fn Tile.reading(self, spot: Spot) -> Reading? {
  claim (result is none) == not is_surveyed(@layers, spot)
  claim if result is some(found) {
    @covers[spot] == found.cover
      and any layer in @layers { layer.cells.has(spot) and layer.stamp == found.stamp }
  }

  layer = try @layers.first_where(each => each.cells.has(spot))
  cover = @covers[spot] else panic("a tile has a value for each cell of its layers")
  Reading { cover, stamp: layer.stamp }
}

// Returns the patches whose tiles have to be opened to fill in the layers that show.
pub fn tiles_to_open(shown: [Layer]) -> Set<PatchId> {
  claim every patch: PatchId {
    result.has(patch) == any layer in shown { layer.patch == patch }
  }

  var patches = Set<PatchId>()
  for layer in shown { patches.add(layer.patch) }
  patches
}

// Fills each layer's cells from its own patch's tile.
pub fn assemble(square: Square, shown: [Layer], opened: Map<PatchId, Covers>) -> Tile {
  proved require is_flat(shown)
  claim result.square == square and result.layers == shown
  claim every layer in shown { opened.has(layer.patch) }
  claim every layer in shown, spot: Spot {
    if layer.cells.has(spot) {
      result.covers[spot] == stored_cover(opened, layer.patch, spot)
    }
  }

  var covers = no_covers()
  for layer in shown {
    source = opened.get(layer.patch) else panic("each layer's tile has been opened")
    copy_cells(layer.cells, source, edit covers)
  }

  Tile { square, layers: shown, covers }
}

fn copy_cells(cells: Mask, source: Covers, edit covers: Covers) {
  claim every spot: Spot {
    covers[spot] == if cells.has(spot) { source[spot] } else { (old covers)[spot] }
  }

  spots = cells.spots()
  for at, copied in spots {
    invariant every spot: Spot {
      covers[spot] == if spots[..at].has(spot) { source[spot] } else { (old covers)[spot] }
    }

    covers[copied] = source[copied]
  }
}

spec fn stored_cover(opened: Map<PatchId, Covers>, patch: PatchId, spot: Spot) -> Cover? {
  if opened.get(patch) is some(covers) { covers[spot] } else { none }
}
