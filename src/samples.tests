// Small values for the tests of several modules.
import io
import time
import ./cover { Cover }
import ./footprint { Footprint, Squares }
import ./grid { Area, Coordinate, Spot, Square, spot_count, spot_of }
import ./layers { Layer, PatchId, Stamp }
import ./mask { Mask }
import ./patch { Kind }
import ./tile { Covers, no_covers }

// The working folder of a test's fake disk.
pub fn here() -> io.Folder { io.Folder.open_to_edit(".") }

pub fn june(day: Int) -> time.Date { time.Date.of(2020, 6, day) else panic("June has 30 days") }

// A layer of a patch that was surveyed on this day of June, and hasn't been joined.
pub fn layer_of(patch: PatchId, day: Int, spots: [Spot]) -> Layer {
  Layer { patch, stamp: Stamp { date: june(day), survey: patch }, cells: Mask.of(spots) }
}

// Gives every one of these cells the same value.
pub fn covers_of(cover: Cover, spots: [Spot]) -> Covers {
  var covers = no_covers()
  for spot in spots { covers[spot] = cover }
  covers
}

// A patch of the cells from `left` to `right` in the map's top row, surveyed on this day of June.
pub fn strip(
  id: PatchId,
  day: Int,
  left: Coordinate,
  right: Coordinate,
  kind: Kind = :dense,
) -> Frozen<Footprint> {
  bounds = Area { left, top: 0, right, bottom: 0 }
  stamp = Stamp { date: june(day), survey: id }
  var squares = Map<Square, List<Layer>>()
  for column in left / 32..=right / 32 {
    square = Square { band: 0, column }
    squares[square] = [Layer { patch: id, stamp, cells: Mask.of_area(square, bounds) }]
  }

  Frozen.of(Footprint.of_patch(id, kind, bounds, stamp, squares) else panic("it's in its bounds"))
}

pub fn rectangle(left: Int, top: Int, width: Int, height: Int) -> Area {
  Area { left, top, right: left + width - 1, bottom: top + height - 1 }
}

// Which cells of a dense patch weren't surveyed.
pub type Dots =
  | nowhere
  | corner       // just the map's first cell
  | upper_right  // wherever x > y

const upper_right =
  Mask.of(List.filled_by(spot_count, at => Spot(at)).filter(at => at % 32 > at / 32))

fn Dots.mask(self, square: Square) -> Mask {
  match self {
    :corner if square.band == 0 and square.column == 0 => Mask.of([0])
    :upper_right if square.column > square.band => Mask.full()
    :upper_right if square.column == square.band => upper_right
    else => Mask.empty()
  }
}

// These two are all surveyed on one day, so the one with the higher number is newer.
pub fn dense_patch(id: PatchId, bounds: Area, dots: Dots = :nowhere) -> Frozen<Footprint> {
  var cells = Map<Square, Mask>()
  for band in bounds.top / 32..=bounds.bottom / 32 {
    for column in bounds.left / 32..=bounds.right / 32 {
      square = Square { band, column }
      surveyed = Mask.of_area(square, bounds).without(dots.mask(square))
      if not surveyed.is_empty() { cells[square] = surveyed }
    }
  }

  patch_of(id, :dense, bounds, cells)
}

pub fn scattered_patch(id: PatchId, places: [(Int, Int)]) -> Frozen<Footprint> {
  var cells = Map<Square, Mask>(), bounds = Area.of_cell(places[0].0, places[0].1)
  for (x, y) in places {
    cells.get_or_insert(Square.holding(x, y), Mask.empty()).add(spot_of(x, y))
    bounds = bounds.around(Area.of_cell(x, y))
  }

  patch_of(id, :scattered, bounds, cells)
}

fn patch_of(id: PatchId, kind: Kind, bounds: Area, cells: Map<Square, Mask>) -> Frozen<Footprint> {
  stamp = Stamp { date: june(1), survey: id }
  squares = Squares.of_pairs(
    cells.map((square, mask) => (square, [Layer { patch: id, stamp, cells: mask }]))
  )
  Frozen.of(Footprint.of_patch(id, kind, bounds, stamp, squares) else panic("it's in its bounds"))
}
