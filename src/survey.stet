// A crew's survey: reading it from text, and cutting it into tiles.
import io
import ./cover { Cover }
import ./grid { Area, Cell, Coordinate, Spot, Square, SquareIndex, side, spot_of }
import ./layers { Layer, Stamp, is_surveyed }
import ./mask { Mask }
import ./patch { Kind }
import ./tile { Tile, no_covers }

// A survey has at least one value, and lies inside the map that it was read for.
pub type Survey { pub readonly bounds: Area, values: Values }

type Values =
  | dense(List<Cover?>)      // row by row
  | scattered(List<Sample>)  // in the order of their squares

data Sample { cell: Cell, cover: Cover, line_number: Int }

pub table Problem | message: Str {
  bad_cover       | "a cover is a percentage from 0 to 100, with at most two decimal places"
  ragged          | "this row isn't as long as the first"
  blank_row       | "a row can't be blank, and needs dots if it wasn't surveyed"
  empty_cell      | "a cell that wasn't surveyed needs a dot, and can't be left empty"
  hash_in_row     | "a row can't begin with #, and a comment needs a space after its #"
  lone_cr         | "lines have to end with LF or CR LF, and not with CR alone"
  outside         | "this goes outside the map"
  bad_sample      | "expected x,y,cover"
  repeated_cell   | "this cell is already in the survey"
}

pub type BadSurvey = at_line(Int, Problem) | no_cells | wrong_end(found: Cell, stated: Cell)

pub BadSurvey is Shown {
  fn text(self) -> Text {
    match self {
      :at_line(line_number, problem) => "line {line_number}: {problem.message}"
      :no_cells => "the survey has no values"
      :wrong_end(found, stated) => "the rows end at {found}, and not at {stated}"
    }
  }
}

// Reads a rectangle whose first cell is `corner`, and whose last is `end` if that's given. Each
// line is a row of covers with spaces between them, in which a dot is a cell that wasn't surveyed.
pub fn read_dense(take input: io.Reader, corner: Cell, end: Cell?, land: Area) -> Survey {
  // The survey has just the stated rectangle, with a cover or a dot for each of its cells.
  claim if succeeds {
    bounds = result.bounds
    Cell { x: bounds.left, y: bounds.top } == corner
      and (end is none or end == Cell { x: bounds.right, y: bounds.bottom })
      and result.values is :dense(cells)
      and cells.size == bounds.width() * bounds.height()
  }

  var covers = List<Cover?>(), width = 0, height = 0
  var first_blank: Int? = none  // Blank lines before the first row don't count.
  each_line(input, (line, line_number) => {
    if height > 0 and line.trim().is_empty() { first_blank = first_blank else line_number }
    if not is_row(line, line_number) { return }
    if first_blank is some(blank) { fail BadSurvey.at_line(blank, :blank_row) }
    row_start = covers.size
    for word in line.words() {
      covers.push(if word == ".".bytes { none } else { read_cover(word, line_number) })
    }

    if height == 0 { width = covers.size }
    if covers.size - row_start != width { fail BadSurvey.at_line(line_number, :ragged) }
    if not land.has(corner.x + width - 1, corner.y + height) {
      fail BadSurvey.at_line(line_number, :outside)
    }

    height += 1
  })

  if covers.all(value => value is none) { fail BadSurvey.no_cells }
  right = Coordinate(corner.x + width - 1)
  bottom = Coordinate(corner.y + height - 1)
  found = Cell { x: right, y: bottom }
  if end is some(stated) and stated != found { fail BadSurvey.wrong_end(found, stated) }
  Survey { bounds: Area { left: corner.x, top: corner.y, right, bottom }, values: :dense(covers) }
}

// Returns false for a comment or a blank line. A cover's cell depends on all that comes before it,
// so this refuses what may be a cell or a row that a spreadsheet had no number for.
fn is_row(line: [u8], line_number: Int) -> Bool {
  if is_comment(line, line_number) { return false }
  if line.has('\t') and line.trim_end().split('\t').any(field => field.trim().is_empty()) {
    fail BadSurvey.at_line(line_number, :empty_cell)
  }

  line.words().first() is not none
}

// Refuses any other line that begins with #, since it may be a row with an error such as #N/A.
fn is_comment(line: [u8], line_number: Int) -> Bool {
  if not line.trim_start().starts_with("#") { return false }
  if line.words().first() != "#".bytes { fail BadSurvey.at_line(line_number, :hash_in_row) }
  true
}

// Reads lines of x,y,cover, in any order. The first may be just those three words.
pub fn read_scattered(take input: io.Reader, land: Area) -> Survey {
  var samples = List<Sample>()
  each_line(input, (raw, line_number) => {
    line = raw.trim()
    if line.is_empty() or is_comment(line, line_number) { return }
    if samples.is_empty() and line == "x,y,cover".bytes { return }
    (place, some(word)) = line.cut_last(',') else fail BadSurvey.at_line(line_number, :bad_sample)
    (x, y) = grid.read_pair(place) else fail BadSurvey.at_line(line_number, :bad_sample)
    if not land.has(x, y) { fail BadSurvey.at_line(line_number, :outside) }
    cell = Cell { x, y }
    samples.push(Sample { cell, cover: read_cover(word.trim(), line_number), line_number })
  })

  if samples.is_empty() { fail BadSurvey.no_cells }
  samples.sort_by_int(sample => sample.cell.tile_order())
  var bounds = samples[0].cell.area()
  for at in 1..samples.size {
    sample = samples[at]
    if sample.cell == samples[at - 1].cell {
      fail BadSurvey.at_line(sample.line_number, :repeated_cell)
    }

    bounds = bounds.around(sample.cell.area())
  }

  Survey { bounds, values: :scattered(samples) }
}

fn each_line<E>(take input: io.Reader, handle: fn([u8], Int) fails E) {
  var line_number = 0
  input.each_line(line => {
    line_number += 1
    if line.trim().has('\r') { fail BadSurvey.at_line(line_number, :lone_cr) }
    handle(line, line_number)
  })
}

fn read_cover(word: [u8], line_number: Int) -> Cover {
  cover.parse(word) else fail BadSurvey.at_line(line_number, :bad_cover)
}

pub fn Survey.kind(self) -> Kind {
  match @values {
    :dense(_) => :dense
    :scattered(_) => :scattered
  }
}

// Passes on a tile for each square that has a value, in order.
pub fn Survey.each_tile<E>(self, stamp: Stamp, add: fn(Tile) fails E) {
  match @values {
    :dense(covers) => for band in @bounds.top / side..=@bounds.bottom / side {
      for column in @bounds.left / side..=@bounds.right / side {
        if dense_tile(Square { band, column }, @bounds, covers, stamp) is some(cut) { add(cut) }
      }
    }
    :scattered(samples) => for run in samples.chunks_by(sample => sample.cell.square()) {
      add(scattered_tile(run, stamp))
    }
  }
}

spec fn is_stamped(cut: Tile, stamp: Stamp) -> Bool {
  every layer in cut.layers { layer.stamp == stamp }
}

spec fn value_at(rows: [Cover?], bounds: Area, x: Int, y: Int) -> Cover? {
  at = (y - bounds.top) * bounds.width() + x - bounds.left
  if bounds.has(x, y) and 0 <= at < rows.size { rows[at] } else { none }
}

fn dense_tile(square: Square, bounds: Area, rows: [Cover?], stamp: Stamp) -> Tile? {
  claim if result is some(cut) { cut.square == square and is_stamped(cut, stamp) }

  // The tile has just the survey's values for this square, each in its own cell. A dot has none.
  claim every spot: Spot {
    value = value_at(rows, bounds, square.x(spot), square.y(spot))
    match result {
      some(cut) =>
        cut.covers[spot] == value and is_surveyed(cut.layers, spot) == (value is not none)
      none => value is none
    }
  }

  part = try bounds.overlap(square.area())
  var covers = no_covers(), cells = Mask.empty()
  for y in part.top..part.bottom + 1 {
    invariant every spot: Spot {
      covers[spot]
        == if square.y(spot) < y {
          value_at(rows, bounds, square.x(spot), square.y(spot))
        } else {
          none
        }
    }

    invariant every spot: Spot { cells.has(spot) == (covers[spot] is not none) }

    for x in part.left..part.right + 1 {
      invariant every spot: Spot {
        covers[spot]
          == if square.y(spot) < y or (square.y(spot) == y and square.x(spot) < x) {
            value_at(rows, bounds, square.x(spot), square.y(spot))
          } else {
            none
          }
      }

      value = rows[(y - bounds.top) * bounds.width() + x - bounds.left] else continue
      covers[spot_of(x, y)] = value
      cells.add(spot_of(x, y))
    }
  }

  if cells.is_empty() { return none }
  Tile { square, layers: [Layer { patch: stamp.survey, stamp, cells }], covers }
}

spec fn is_sampled(samples: [Sample], spot: Spot, value: Cover?) -> Bool {
  match value {
    some(given) => any sample in samples {
      spot_of(sample.cell.x, sample.cell.y) == spot and sample.cover == given
    }
    none => every sample in samples { spot_of(sample.cell.x, sample.cell.y) != spot }
  }
}

fn scattered_tile(samples: [Sample], stamp: Stamp) -> Tile {
  require not samples.is_empty()
  claim result.square == samples[0].cell.square() and is_stamped(result, stamp)

  // The tile has just the samples' cells, each with a cover that was given for it.
  claim every spot: Spot {
    is_surveyed(result.layers, spot) == (result.covers[spot] is not none)
      and is_sampled(samples, spot, result.covers[spot])
  }

  var covers = no_covers(), cells = Mask.empty()
  for sample in samples {
    spot = spot_of(sample.cell.x, sample.cell.y)
    covers[spot] = sample.cover
    cells.add(spot)
  }

  Tile {
    square: samples[0].cell.square(),
    layers: [Layer { patch: stamp.survey, stamp, cells }],
    covers,
  }
}
