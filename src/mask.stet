// A set of the cells in one square, with a bit for each.
import bytes { Bytes }
import ./grid { Area, Offset, Spot, Square, side, spot_count }

pub type Mask { rows: [u32; side] = [0; side] }

pub fn Mask.empty() -> Mask {
  claim every spot: Spot { not result.has(spot) }

  Mask {}
}

pub fn Mask.full() -> Mask {
  claim every spot: Spot { result.has(spot) }

  Mask.block(0, 0, side - 1, side - 1)
}

pub fn Mask.of(spots: [Spot]) -> Mask {
  claim every spot: Spot { result.has(spot) == spots.has(spot) }

  var mask = Mask.empty()
  for spot in spots { mask.add(spot) }
  mask
}

// Returns the cells of the square that lie in the area.
pub fn Mask.of_area(square: Square, area: Area) -> Mask {
  claim every spot: Spot { result.has(spot) == area.has(square.x(spot), square.y(spot)) }

  inside = area.overlap(square.area()) else return Mask.empty()
  Mask.block(inside.left % side, inside.top % side, inside.right % side, inside.bottom % side)
}

// Returns a rectangle of cells, which includes its edges.
pub fn Mask.block(left: Offset, top: Offset, right: Offset, bottom: Offset) -> Mask {
  claim every spot: Spot {
    result.has(spot) == (left <= spot % side <= right and top <= spot / side <= bottom)
  }

  var mask = Mask {}
  bits = bits_between(left, right)
  for row in top..bottom + 1 { mask.rows[row] = bits }
  mask
}

fn bits_between(low: Offset, high: Offset) -> u32 {
  claim every bit in 0..32 { has_bit(result, bit) == (low <= bit <= high) }

  (u32.max_value() <<% low) & (u32.max_value() >> (side - 1 - high))
}

fn has_bit(bits: u32, bit: Offset) -> Bool { ((bits >> bit) & 1) == 1 }

pub fn Mask.has(self, spot: Spot) -> Bool { has_bit(@rows[spot / side], spot % side) }

pub fn Mask.add(edit self, added: Spot) {
  claim every spot: Spot { @has(spot) == (spot == added or (old self).has(spot)) }

  @rows[added / side] |= u32(1) << (added % side)
}

pub fn Mask.is_empty(self) -> Bool {
  claim result == every spot: Spot { not @has(spot) }

  @rows.all(bits => bits == 0)
}

pub fn Mask.count(self) -> Int {
  claim result == range_list(0, spot_count).count(spot => @has(spot))

  var count = 0
  for row in 0..side {
    invariant count == count_before(self, row * side)

    proof counts_a_row(self, row, side)

    count += @rows[row].count_ones()
  }

  count
}

// Counts the cells one at a time, up to the spot `end`.
spec fn count_before(mask: Mask, end: Int) -> Int {
  require 0 <= end <= spot_count
  claim result == range_list(0, end).count(spot => spot < spot_count and mask.has(spot))

  if end == 0 { 0 } else { count_before(mask, end - 1) + Int(mask.has(end - 1)) }
}

// Each bit of a row that's set, up to the column `end`, is one more cell.
proof fn counts_a_row(mask: Mask, row: Offset, end: Int) {
  require 0 <= end <= side
  decreases end
  claim count_before(mask, row * side + end)
    == count_before(mask, row * side) + count_ones(u64(mask.rows[row]), end)

  if end > 0 { counts_a_row(mask, row, end - 1) }
}

pub fn Mask.union(self, other: Mask) -> Mask {
  claim every spot: Spot { result.has(spot) == (@has(spot) or other.has(spot)) }

  var mask = Mask {}
  for row in 0..side { mask.rows[row] = @rows[row] | other.rows[row] }
  mask
}

pub fn Mask.intersection(self, other: Mask) -> Mask {
  claim every spot: Spot { result.has(spot) == (@has(spot) and other.has(spot)) }

  var mask = Mask {}
  for row in 0..side { mask.rows[row] = @rows[row] & other.rows[row] }
  mask
}

pub fn Mask.without(self, other: Mask) -> Mask {
  claim every spot: Spot { result.has(spot) == (@has(spot) and not other.has(spot)) }

  var mask = Mask {}
  for row in 0..side { mask.rows[row] = @rows[row] & ~other.rows[row] }
  mask
}

pub fn Mask.overlaps(self, other: Mask) -> Bool {
  claim result == any spot: Spot { @has(spot) and other.has(spot) }

  not @intersection(other).is_empty()
}

// Returns the cells in order, row by row.
pub fn Mask.spots(self) -> List<Spot> {
  claim every spot: Spot { result.has(spot) == @has(spot) }
  claim every j in 0..result.size, i in 0..j { result[i] < result[j] }

  var spots = List<Spot>()
  spots.reserve(@count())
  for row in 0..side {
    if @rows[row] == 0 { continue }
    for column in 0..side {
      invariant every spot: Spot {
        spots.has(spot) == (spot < row * side + column and @has(spot))
      }

      if has_bit(@rows[row], column) { spots.push(row * side + column) }
    }
  }

  spots
}

// How a mask is saved. Most are rectangles or a few cells, which take far less room than a bitmap.
pub type Shape =
  | block(left: Offset, top: Offset, right: Offset, bottom: Offset)
  | spots(List<Spot>)
  | bitmap([u32; side])

pub Shape is Bytes

// Above this many cells, a bitmap is smaller than a list.
const most_listed = 64

pub fn Mask.shape(self) -> Shape {
  claim every spot: Spot { result.mask().has(spot) == @has(spot) }

  top = @rows.find_where(bits => bits != 0) else return :spots([])
  bottom = @rows.find_last_where(bits => bits != 0) else panic("the top row has a cell")
  left = Offset(@rows[top].trailing_zeros())
  right = Offset(@rows[top].bit_width() - 1)
  if self == Mask.block(left, top, right, bottom) { return :block(left, top, right, bottom) }
  if @count() <= most_listed { :spots(@spots()) } else { :bitmap(@rows) }
}

pub fn Shape.mask(self) -> Mask {
  match self {
    :block(left, top, right, bottom) => Mask.block(left, top, right, bottom)
    :spots(spots) => Mask.of(spots)
    :bitmap(rows) => Mask { rows }
  }
}
