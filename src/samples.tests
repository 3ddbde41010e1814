// Small values for the tests of several modules.
import time
import ./cover { Cover }
import ./footprint { Footprint }
import ./grid { Area, Coordinate, Spot, Square }
import ./layers { Layer, PatchId, Stamp }
import ./mask { Mask }
import ./patch { Kind }
import ./tile { Covers, no_covers }

pub fn june(day: Int) -> time.Date { time.Date.of(2020, 6, day) else panic("June has 30 days") }

// A layer of a patch that was surveyed on this day of June, and hasn't been joined.
pub fn layer_of(patch: PatchId, day: Int, spots: [Spot]) -> Layer {
  Layer { patch, stamp: Stamp { date: june(day), survey: patch }, cells: Mask.of(spots) }
}

// Gives every one of these cells the same value.
pub fn covers_of(cover: Cover, spots: [Spot]) -> Covers {
  var covers = no_covers()
  for spot in spots { covers[spot] = cover }
  covers
}

// A patch of the cells from `left` to `right` in the map's top row, surveyed on this day of June.
pub fn strip(
  id: PatchId,
  day: Int,
  left: Coordinate,
  right: Coordinate,
  kind: Kind = :dense,
) -> Frozen<Footprint> {
  bounds = Area { left, top: 0, right, bottom: 0 }
  stamp = Stamp { date: june(day), survey: id }
  var squares = Map<Square, List<Layer>>()
  for column in left / 32..=right / 32 {
    square = Square { band: 0, column }
    squares[square] = [Layer { patch: id, stamp, cells: Mask.of_area(square, bounds) }]
  }

  Frozen.of(Footprint.of_patch(id, kind, bounds, stamp, squares) else panic("it's in its bounds"))
}
