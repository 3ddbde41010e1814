// Small values for the tests of several modules.
import time
import ./cover { Cover }
import ./grid { Spot }
import ./layers { Layer, PatchId, Stamp }
import ./mask { Mask }
import ./tile { Covers, no_covers }

pub fn june(day: Int) -> time.Date { time.Date.of(2020, 6, day) else panic("June has 30 days") }

// A layer of a patch that was surveyed on this day of June, and hasn't been joined.
pub fn layer_of(patch: PatchId, day: Int, spots: [Spot]) -> Layer {
  Layer { patch, stamp: Stamp { date: june(day), survey: patch }, cells: Mask.of(spots) }
}

// Gives every one of these cells the same value.
pub fn covers_of(cover: Cover, spots: [Spot]) -> Covers {
  var covers = no_covers()
  for spot in spots { covers[spot] = cover }
  covers
}
