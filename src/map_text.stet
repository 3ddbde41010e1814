// Prints an area of the map, row by row.
import io
import time
import ./cover { Cover }
import ./grid { Area, Coordinate, side }
import ./layers { cells_of }
import ./scan { Scan }

pub type Format =
  | grid  // every cell, as COVER@DATE, or as a dot if it wasn't surveyed
  | csv   // a line for each surveyed cell

data Entry { x: Coordinate, cover: Cover, date: time.Date }

type Printer {
  format: Format,
  area: Area,
  next_y: Int,  // the first row that hasn't been printed
  date_texts: Map<time.Date, Text> = Map(),
}

pub fn print(edit tiles: Scan, area: Area, format: Format, out: fn([u8]) fails io.Error) {
  var printer = Printer { format, area, next_y: area.top }
  if format is :csv { out("x,y,cover,date\n") }

  // A row crosses all of a band's tiles, so the band is gathered first.
  var rows = List.filled(side, List<Entry>()), band = area.top / side
  while tiles.next() is some(shown) {
    if shown.square.band != band { printer.print_band(band, edit rows, out) }
    band = shown.square.band
    for spot in cells_of(shown.layers).spots() {
      reading = shown.reading(spot) else panic("a cell of a layer has a reading")
      entry = Entry { x: shown.square.x(spot), cover: reading.cover, date: reading.stamp.date }
      rows[spot / side].push(entry)
    }
  }

  printer.print_band(band, edit rows, out)
  printer.print_empty_rows(area.bottom + 1, out)
}

// Leaves the rows empty, for the next band.
fn Printer.print_band(
  edit self,
  band: Int,
  edit rows: [List<Entry>],
  out: fn([u8]) fails io.Error,
) {
  for offset in 0..side {
    if rows[offset].is_empty() { continue }
    y = band * side + offset
    @print_empty_rows(y, out)
    match @format {
      :grid => @print_grid_row(rows[offset], out)
      :csv => @print_csv_row(y, rows[offset], out)
    }

    @next_y = y + 1
    rows[offset].clear()
  }
}

fn Printer.print_empty_rows(edit self, end: Int, out: fn([u8]) fails io.Error) {
  if @format is :csv { return }
  for _ in @next_y..end { @print_grid_row([], out) }
}

// A column is as wide as 99.99@2020-06-10 and a space before it.
const unsurveyed = ".".pad_start(17)
const cover_texts = List.filled_by(10_001, hundredths => cover.text(Cover(hundredths)))

// These are padded when the program is built, or a read would allocate a text for each cell.
const padded_cover_texts = cover_texts.map(text => text.pad_start(6))

fn Printer.print_grid_row(edit self, row: [Entry], out: fn([u8]) fails io.Error) {
  var x: Int = @area.left, word = ""
  for entry in row {
    for _ in x..entry.x { out(unsurveyed) }
    word.clear()
    word.add("{padded_cover_texts[entry.cover]}@{@date_text(entry.date)}")
    out(word)
    x = entry.x + 1
  }

  for _ in x..=@area.right { out(unsurveyed) }
  out("\n")
}

fn Printer.print_csv_row(edit self, y: Int, row: [Entry], out: fn([u8]) fails io.Error) {
  var lines = ""
  for entry in row {
    lines.add("{entry.x},{y},{cover_texts[entry.cover]},{@date_text(entry.date)}\n")
  }

  out(lines)
}

fn Printer.date_text(edit self, date: time.Date) -> edit Text {
  @date_texts.get_or_insert_by(date, () => "{date}")
}
