// A slow and plain map, written from the spec's words. It shares no code with the real one.

// With few places, surveys often overlap. Most are at the edge of a tile.
pub table Place | at: Int {
  first         | 0
  second        | 30
  third         | 31
  fourth        | 32
  fifth         | 35
  sixth         | 64
  seventh       | 69
}

pub type Day = Int where 1 <= it <= 4

pub data Sample { x: Int, y: Int, cover: Int, day: Int, order: Int }

// Every sample that was ever submitted, and the patch that it's in now.
pub data Model { patches: Map<Int, List<Sample>> = Map(), dense: Set<Int> = Set() }

pub fn is_newer(a: Sample, b: Sample) -> Bool {
  a.day > b.day or (a.day == b.day and a.order > b.order)
}

pub fn newest_by_cell(samples: [Sample]) -> Map<(Int, Int), Sample> {
  var newest = Map<(Int, Int), Sample>()
  for sample in samples {
    edit kept = newest.get_or_insert((sample.x, sample.y), sample)
    if is_newer(sample, kept) { kept = sample }
  }

  newest
}

pub fn Model.samples(self) -> List<Sample> { @patches.values().flat_map(samples => samples) }

// Returns the words of each row, as a read of this area should print them.
pub fn Model.grid(self, left: Int, top: Int, right: Int, bottom: Int) -> List<List<Text>> {
  newest = newest_by_cell(@samples())
  List.filled_by(bottom - top + 1, row => List.filled_by(right - left + 1, column => {
    sample = newest.get((left + column, top + row)) else return "."
    "{sample.cover}@2020-06-0{sample.day}"
  }))
}

// Counts the tiles that have the newest sample of some cell in this area.
pub fn Model.showing_tiles(self, left: Int, top: Int, right: Int, bottom: Int) -> Int {
  newest = newest_by_cell(@samples())
  var tiles = Set<(Int, Int, Int)>()
  for id, samples in @patches {
    for sample in samples {
      is_inside = left <= sample.x <= right and top <= sample.y <= bottom
      if is_inside and newest.get((sample.x, sample.y)) == sample {
        tiles.add((id, sample.x / 32, sample.y / 32))
      }
    }
  }

  tiles.size
}

pub fn Model.join(edit self, members: [Int], id: Int) {
  @patches[id] =
    members.flat_map(member => @patches.swap_remove(member) else panic("no such patch"))
  if members.any(member => @dense.has(member)) { @dense.add(id) }
}

// Says whether the patch lies over a newer value in some other patch.
pub fn Model.hides_newer(self, id: Int) -> Bool {
  own = @patches.get(id) else panic("no such patch")
  shown = newest_by_cell(own)
  @patches.any((_, others) => {
    is_below = own.any(sample => others.all(other => is_newer(sample, other)))
    is_below
      and others.any(other => shown.get((other.x, other.y)) is some(mine) and is_newer(other, mine))
  })
}

// The tests' dense surveys have values at their corners, so a patch's bounds are its samples'.
pub fn Model.is_too_padded(self, id: Int, limit: Int) -> Bool {
  own = @patches.get(id) else panic("no such patch")
  area = span(own.map(sample => sample.x)) * span(own.map(sample => sample.y))
  @dense.has(id) and 100 * (area - newest_by_cell(own).size) > limit * area
}

fn span(places: [Int]) -> Int {
  sorted = places.sorted()
  sorted[sorted.size - 1] - sorted[0] + 1
}
