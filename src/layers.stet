// Works out which survey shows in each cell of a square, without looking at any value.
import bytes { Bytes }
import time
import ./grid { Spot, spot_count }
import ./mask { Mask }

pub type PatchId = Int where it >= 1

// Orders surveys by date, and those of one date by submission. `survey` is the id of the patch that
// the survey was submitted as, and it stays the same when that patch is joined to others.
pub data Stamp { date: time.Date, survey: PatchId }

pub Stamp is Ordered
pub Stamp is Bytes

// Every other claim takes "newer" from this order, so this spells it out.
pub proof fn newer_means_surveyed_later(a: Stamp, b: Stamp) {
  claim (a > b) == (a.date > b.date or (a.date == b.date and a.survey > b.survey))
}

// Says that the survey is dated on or before the day. If there's no day, every survey counts.
pub fn Stamp.counts_as_of(self, day: time.Date?) -> Bool {
  if day is some(last) { @date <= last } else { true }
}

// The cells that one survey has in one square. `patch` is the patch whose tile holds their values.
pub data Layer { patch: PatchId, stamp: Stamp, cells: Mask }

// Says that no layer has the cell from a survey that's newer than `stamp`.
pub spec fn none_newer(layers: [Layer], spot: Spot, stamp: Stamp) -> Bool {
  every layer in layers {
    if layer.cells.has(spot) { layer.stamp <= stamp }
  }
}

pub spec fn is_newest(layers: [Layer], layer: Layer, spot: Spot) -> Bool {
  layer.cells.has(spot) and none_newer(layers, spot, layer.stamp)
}

// Says that the survey has the cell, in the layer's patch.
pub spec fn comes_from(layers: [Layer], spot: Spot, shown: Layer) -> Bool {
  any layer in layers {
    layer.patch == shown.patch and layer.stamp == shown.stamp and layer.cells.has(spot)
  }
}

pub spec fn is_surveyed(layers: [Layer], spot: Spot) -> Bool {
  any layer in layers { layer.cells.has(spot) }
}

// Says that this survey has the cell.
pub spec fn has_survey(layers: [Layer], spot: Spot, stamp: Stamp) -> Bool {
  any layer in layers { layer.stamp == stamp and layer.cells.has(spot) }
}

// Counts each surveyed cell once, however many of the layers have it.
pub spec fn surveyed_count(layers: [Layer]) -> Int {
  range_list(0, spot_count).count(spot => is_surveyed(layers, spot))
}

// Says that no cell has two surveys.
pub spec fn is_flat(layers: [Layer]) -> Bool {
  every a in layers, b in layers, spot: Spot {
    if a.cells.has(spot) and b.cells.has(spot) { a.stamp == b.stamp and a.patch == b.patch }
  }
}

// Returns the part of each layer that shows in the wanted cells, newest first. A layer that's
// wholly buried is left out.
pub fn uncover(layers: [Layer], wanted: Mask) -> List<Layer> {
  claim every shown in result, spot: Spot {
    if shown.cells.has(spot) {
      wanted.has(spot) and comes_from(layers, spot, shown) and none_newer(layers, spot, shown.stamp)
    }
  }

  claim every spot: Spot {
    is_surveyed(result, spot) == (wanted.has(spot) and is_surveyed(layers, spot))
  }

  claim every shown in result { not shown.cells.is_empty() }
  claim is_flat(result)

  var newest_first = copy layers
  newest_first.sort_with((a, b) => a.stamp > b.stamp)

  var shown = List<Layer>(), uncovered = wanted
  for at, layer in newest_first {
    invariant every spot: Spot {
      uncovered.has(spot) == (wanted.has(spot) and not is_surveyed(newest_first[..at], spot))
    }

    invariant every spot: Spot {
      is_surveyed(shown, spot) == (wanted.has(spot) and not uncovered.has(spot))
    }

    // A cell that's still uncovered is in no newer layer, so this one shows there.
    cells = layer.cells.intersection(uncovered)
    if cells.is_empty() { continue }
    shown.push(Layer { ..layer, cells })
    uncovered = uncovered.without(cells)
  }

  shown
}

// Returns the cells that any of the layers has.
pub fn cells_of(layers: [Layer]) -> Mask {
  claim every spot: Spot { result.has(spot) == is_surveyed(layers, spot) }

  var cells = Mask.empty()
  for layer in layers { cells = cells.union(layer.cells) }
  cells
}

pub fn count_cells(layers: [Layer]) -> Int {
  claim result == surveyed_count(layers)

  cells_of(layers).count()
}
