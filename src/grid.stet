// Cells, rectangles of cells, and the squares that cut the map into tiles.
import bytes { Bytes }

// With this limit, the number of cells in any area fits in an Int.
pub const max_extent = 1_000_000_000

// Every patch is cut along the same lines, so the tiles of different patches line up.
pub const side = 32
pub const spot_count = side * side

pub type Coordinate = Int where 0 <= it < max_extent
pub type Extent = Int where 1 <= it <= max_extent

// A cell's place in its square, counted row by row.
pub type Spot = Int where 0 <= it < spot_count

// A row or a column of cells, counted from the corner of their square.
pub type Offset = Int where 0 <= it < side

// A row or a column of squares. A row of squares is called a band.
pub type SquareIndex = Int where 0 <= it < max_extent / side

// A rectangle of cells. It includes all four of its edges, so it's never empty.
pub data Area { left: Coordinate, top: Coordinate, right: Coordinate, bottom: Coordinate }
  where left <= right and top <= bottom

pub Area is Bytes

pub Area is Shown {
  fn text(self) -> Text { "{@left},{@top} to {@right},{@bottom}" }
}

pub fn Area.of_cell(x: Coordinate, y: Coordinate) -> Area {
  Area { left: x, top: y, right: x, bottom: y }
}

pub fn Area.width(self) -> Extent { @right - @left + 1 }
pub fn Area.height(self) -> Extent { @bottom - @top + 1 }
pub fn Area.cell_count(self) -> Int { @width() * @height() }

pub fn Area.has(self, x: Int, y: Int) -> Bool { @left <= x <= @right and @top <= y <= @bottom }

pub fn Area.contains(self, other: Area) -> Bool {
  @has(other.left, other.top) and @has(other.right, other.bottom)
}

// Returns the cells that are in both areas, or none if they share none.
pub fn Area.overlap(self, other: Area) -> Area? {
  claim every x: Int, y: Int {
    (@has(x, y) and other.has(x, y)) == (result is some(both) and both.has(x, y))
  }

  left = max(@left, other.left)
  top = max(@top, other.top)
  right = min(@right, other.right)
  bottom = min(@bottom, other.bottom)
  if left > right or top > bottom { return none }
  Area { left, top, right, bottom }
}

// Returns the smallest area that contains both.
pub fn Area.around(self, other: Area) -> Area {
  claim result.contains(self) and result.contains(other)

  Area {
    left: min(@left, other.left),
    top: min(@top, other.top),
    right: max(@right, other.right),
    bottom: max(@bottom, other.bottom),
  }
}

// The place of a tile. Squares are ordered as they're read: by band, and then from the left.
pub data Square { band: SquareIndex, column: SquareIndex }

pub Square is Ordered

pub fn Square.holding(x: Coordinate, y: Coordinate) -> Square {
  claim result.x(spot_of(x, y)) == x and result.y(spot_of(x, y)) == y

  Square { band: y / side, column: x / side }
}

pub fn spot_of(x: Coordinate, y: Coordinate) -> Spot { y % side * side + x % side }

pub fn Square.x(self, spot: Spot) -> Coordinate { @column * side + spot % side }
pub fn Square.y(self, spot: Spot) -> Coordinate { @band * side + spot / side }

pub fn Square.area(self) -> Area {
  Area { left: @x(0), top: @y(0), right: @x(spot_count - 1), bottom: @y(spot_count - 1) }
}

// These say that the area has a cell in this row or column of squares.
pub fn Area.meets_band(self, band: SquareIndex) -> Bool { @top / side <= band <= @bottom / side }

pub fn Area.meets_column(self, column: SquareIndex) -> Bool {
  @left / side <= column <= @right / side
}

// Returns the smallest area around this one that's made of whole squares.
pub fn Area.whole_squares(self) -> Area {
  Square.holding(@left, @top).area().around(Square.holding(@right, @bottom).area())
}

pub data Cell { x: Coordinate, y: Coordinate }

pub Cell is Shown {
  fn text(self) -> Text { "{@x},{@y}" }
}

pub Cell is FromText {
  misfit = "must be a cell, such as 40,25"

  fn read(text: Str) -> Cell? {
    (x, y) = try read_pair(text)
    Cell { x: try Coordinate.of(x), y: try Coordinate.of(y) }
  }
}

// Reads two whole numbers with a comma between them.
pub fn read_pair(text: [u8]) -> (Int, Int)? {
  (first, second) = text.cut(',')
  (try first.trim().to_int(), try (try second).trim().to_int())
}

pub fn Cell.area(self) -> Area { Area.of_cell(@x, @y) }
pub fn Cell.square(self) -> Square { Square.holding(@x, @y) }

// A number that's different for each cell, and sorts cells by their squares.
pub fn Cell.tile_order(self) -> Int {
  square = @square()
  (square.band * (max_extent / side) + square.column) * spot_count + spot_of(@x, @y)
}

// A scattered survey is sorted by this number to cut it into tiles, and to find a repeated cell.
pub proof fn tile_order_follows_the_squares(a: Cell, b: Cell) {
  claim (a.tile_order() == b.tile_order()) == (a == b)
  claim if a.square() < b.square() { a.tile_order() < b.tile_order() }
}

test "areas that only touch don't overlap" {
  area = Area { left: 0, top: 0, right: 4, bottom: 4 }
  expect area.overlap(Area { left: 5, top: 0, right: 9, bottom: 4 }) is none
  expect area.overlap(Area { left: 4, top: 4, right: 9, bottom: 9 }) == Area.of_cell(4, 4)
}

test "the farthest cell has a square" {
  last = max_extent - 1
  expect Square.holding(last, last).area().right == last
  expect Area.of_cell(0, 0).around(Area.of_cell(last, last)).cell_count() == max_extent * max_extent
}
