// A patch, and the format of its file.
//
// The file begins with `magic`. For each band that has a cell, it then has that band's tiles and a
// page that lists them. It ends with a directory of the pages. A page says which cells and dates
// each tile has, so a reader can tell that a tile is buried without opening it.
//
// Whatever points to a block also has its checksum. That chain starts in the catalog, so a file
// that's been swapped for another is noticed too.
import bytes { Bytes }
import crc
import ./cover { Cover }
import ./grid { Area, Spot, Square, SquareIndex }
import ./layers { PatchId, Stamp }
import ./mask { Mask, Shape }
import ./tile { Covers, no_covers }

pub const magic = "fuelmap patch 1\n"

// A dense tile has a slot for each cell of the patch's bounds, surveyed or not. A scattered one
// only has slots for the cells that were surveyed.
pub type Kind = dense | scattered

// All that the catalog knows of a patch. Its place in the pile is that of its `newest` survey.
pub data Patch {
  id: PatchId,
  kind: Kind,
  bounds: Area,
  cell_count: Size,
  tile_count: Size,
  oldest: Stamp,
  newest: Stamp,
  directory: Block,
}

// A join gets its number after all of its surveys, so only a survey is stamped with its own.
pub fn Patch.is_survey(self) -> Bool { @newest.survey == @id }

pub data Block { at: Size, size: Size, checksum: u32 }

pub data Directory { bands: List<BandEntry> }
pub data BandEntry { band: SquareIndex, page: Block }

pub data Page { tiles: List<TileEntry> }
pub data TileEntry { column: SquareIndex, values: Block, layers: List<LayerEntry> }
pub data LayerEntry { stamp: Stamp, cells: Shape }

pub Patch is Bytes
pub Directory is Bytes { is_saved = true }
pub Page is Bytes { is_saved = true }

pub fn checksum(contents: [u8]) -> u32 { crc.crc32c(0, contents) }

// Returns the cells that a tile has slots for, given those that it has values for.
pub fn slots_of(kind: Kind, bounds: Area, square: Square, surveyed: Mask) -> Mask {
  match kind {
    :dense => Mask.of_area(square, bounds)
    :scattered => surveyed
  }
}

// This is no Cover, so padding can't be taken for a value.
const empty_slot: u16 = 0xFFFF

// Says that the bytes have a slot for each of these cells in turn, with its cover or with none.
spec fn spells(encoded: [u8], spots: [Spot], covers: Covers) -> Bool {
  encoded.size == 2 * spots.size and every index, spot in spots {
    encoded[2 * index] + 256 * encoded[2 * index + 1] == (covers[spot] else empty_slot)
  }
}

pub fn encode_tile(covers: Covers, slots: Mask) -> List<u8> {
  claim spells(result, slots.spots(), covers)

  var encoded = List<u8>()
  for spot in slots.spots() { encoded.put_le16(covers[spot] else empty_slot) }
  encoded
}

spec fn has_values_for(covers: Covers, surveyed: Mask) -> Bool {
  every spot: Spot { (covers[spot] is not none) == surveyed.has(spot) }
}

// Returns none unless the tile has a value for just the cells that are `surveyed`.
pub fn decode_tile(encoded: [u8], slots: Mask, surveyed: Mask) -> Covers? {
  // Whatever the bytes are, padding is never read as a value.
  claim if result is some(read) {
    spells(encoded, slots.spots(), read) and has_values_for(read, surveyed)
  }

  // A tile reads back as it was written.
  claim every written: Covers {
    if spells(encoded, slots.spots(), written)
        and has_values_for(written, surveyed)
        and surveyed.without(slots).is_empty() {
      result is some(read) and every spot: Spot { read[spot] == written[spot] }
    }
  }

  spots = slots.spots()
  if encoded.size != 2 * spots.size or not surveyed.without(slots).is_empty() { return none }

  var covers = no_covers()
  for index, spot in spots {
    invariant every other: Spot {
      (covers[other] is not none) == (surveyed.has(other) and spots[..index].has(other))
    }

    invariant spells(encoded[..2 * index], spots[..index], covers)

    slot = encoded.load_le16(2 * index)
    if surveyed.has(spot) {
      covers[spot] = try Cover.of(slot)
    } else if slot != empty_slot {
      return none
    }
  }

  covers
}
