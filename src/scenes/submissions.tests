// What a submission accepts, and what it refuses.
import time
import server/scenarios { CommandResult, run_command, write_file }
import /src/main { with_map, with_map_of }
import ./helpers/commands { dense, failure, output_of, scattered }
import ./helpers/disk { back_up }

test "each survey becomes a patch, and they're listed by date" with scenarios {
  with_map(() => {
    write_file("rows", "# north ridge\r\n1 2.5 .\r\n0\t100  3\r\n\r\n")
    expect output_of("submit-dense m rows --date 2020-06-10 --at 31,5")
      == "patch 1: 5 cells in 31,5 to 33,6, surveyed 2020-06-10\n"
    scattered(20, "x,y,cover\n99,99,1\n0, 70, 2\n")
    scattered(1, "7,7,0")
    expect output_of("patches m") == """
      100 x 100 cells, 3 patches
      patch  kind       area           cells  tiles  surveyed
          2  scattered  0,70 to 99,99      2      2  2020-06-20
          1  dense      31,5 to 33,6       5      2  2020-06-10
          3  scattered  7,7 to 7,7         1      1  2020-06-01

      """
  })
}

const blank_row = "a row can't be blank, and needs dots if it wasn't surveyed"
const hash_in_row = "a row can't begin with #, and a comment needs a space after its #"

test "a survey with a mistake is refused whole" with scenarios {
  bad_cover = "a cover is a percentage from 0 to 100, with at most two decimal places"
  (command, input, message) = each(
    ("submit-dense --at 0,0", "1 2\n3 101\n", "line 2: {bad_cover}"),
    ("submit-dense --at 0,0", "\n1 2\n3\n", "line 3: this row isn't as long as the first"),
    ("submit-dense --at 0,0", "1 2\n\n3\n", "line 2: {blank_row}"),
    ("submit-dense --at 0,0 --to 5,5", "1 2\n3 101\n", "line 2: {bad_cover}"),
    ("submit-dense --at 0,0 --to 5,5", ". .\n", "the survey has no values"),
    ("submit-dense --at 99,0", "1 2\n", "line 1: this goes outside the map"),
    ("submit-dense --at 0,99", "1\n2\n", "line 2: this goes outside the map"),
    ("submit-dense --at 0,0", ". .\n", "the survey has no values"),
    ("submit-scattered", "", "the survey has no values"),
    ("submit-scattered", "1,1,5\n1,2\n", "line 2: expected x,y,cover"),
    (
      "submit-scattered",
      "# north ridge\r1,1,5\n2,2,6\n",
      "line 1: lines have to end with LF or CR LF, and not with CR alone",
    ),
    ("submit-scattered", "1,1,\n", "line 1: {bad_cover}"),
    ("submit-scattered", "-1,1,5\n", "line 1: this goes outside the map"),
    ("submit-scattered", "1,100,5\n", "line 1: this goes outside the map"),
    ("submit-scattered", "1,1,5\n2,1,5\n1,1,6\n", "line 3: this cell is already in the survey"),
  )

  with_map(() => {
    expect run_command("{command} m - --date 2020-06-01", input) == failure(1, message)
    expect output_of("patches m") == "100 x 100 cells, 0 patches\n"
  })
}

test "a row that would put a value in the wrong cell is refused" with scenarios {
  (rows, message) = each(
    ("1 2\r3 4\r", "line 1: lines have to end with LF or CR LF, and not with CR alone"),
    ("1\t\t3\n", "line 1: a cell that wasn't surveyed needs a dot, and can't be left empty"),
    (
      "1\t2\n\t\n5\t6\n",
      "line 2: a cell that wasn't surveyed needs a dot, and can't be left empty",
    ),
    ("1 2\n#N/A 4\n5 6\n", "line 2: {hash_in_row}"),
  )

  with_map(() => {
    expect run_command("submit-dense m - --date 2020-06-01 --at 0,0", rows) == failure(1, message)
  })
}

test "a scattered survey is refused for a spreadsheet's error row, and not for a comment"
    with scenarios {
  with_map(() => {
    command = "submit-scattered m - --date 2026-01-01"
    expect run_command(command, "0,0,75\n#N/A,0,50\n2,0,80\n")
      == failure(1, "line 2: {hash_in_row}")
    expect output_of(command, "# north slope\nx,y,cover\n#\n0,0,10\n")
      == "patch 1: 1 cell in 0,0 to 0,0, surveyed 2026-01-01\n"
  })
}

test "a blank line in place of a row doesn't move the later rows north" with scenarios {
  with_map(() => {
    expect run_command("submit-dense m - --date 2020-06-01 --at 0,0", "1 2\n\n3 4\n")
      == failure(1, "line 2: {blank_row}")
  })
}

test "blanks and comments that can't move a value are still skipped" with scenarios {
  with_map(() => {
    dense("0,0", 1, "#\n  #\tnorth\t\tridge\n  1 \t 2\t\r\r\n3   4\r\n  \r")
    dense("0,2", 1, "5\r")
    scattered(1, "# 9,9,9\n\t\n\t2,0,5\n")
    expect output_of("read m --format csv")
        .lines()[1..]
        .map(line => line.trim_suffix(",2020-06-01"))
      == ["0,0,1", "1,0,2", "2,0,5", "0,1,3", "1,1,4", "0,2,5"]
  })
}

test "a survey whose rows don't end at --to is refused" with scenarios {
  (to, rows, end) = each(("3,5", "10 20\n30 40\n", "3,4"), ("3,4", "10 20 25\n30 40 45\n", "4,4"))
  with_map(() => {
    expect run_command("submit-dense m - --date 2020-06-01 --at 2,3 --to {to}", rows)
      == failure(1, "the rows end at {end}, and not at {to}")
  })
}

test "--to has to be a cell" with scenarios {
  with_map(() => {
    to = each("3", "3,", "3,4,5", "3.5,4", "x,y")
    expect run_command("submit-dense m - --date 2020-06-01 --at 3,4 --to {to}", "1\n").exit_code
      == 2
  })
}

test "with --to, a survey that's cut anywhere or loses any row leaves no trace" with scenarios {
  rows: List<Text> = [". 20 30\n", "40 . 60\n", "70 80 9\n"]
  whole = rows.join("")
  command = "submit-dense m - --date 2020-06-01 --at 2,3 --to 4,5"
  with_map(() => {
    before = back_up()
    for size in 0..whole.size - 1 { expect run_command(command, whole[..size]).exit_code == 1 }
    for lost in 0..rows.size {
      for gap in ["", "\n", "# lost\n"] {
        var left = copy rows
        left[lost] = gap
        expect run_command(command, left.join("")).exit_code == 1
      }
    }

    expect back_up() == before
    expect output_of(command, whole) == "patch 1: 7 cells in 2,3 to 4,5, surveyed 2020-06-01\n"
  })
}

test "--to has to be just the cell where the rows end, and dots count" with scenarios {
  to = "{each(1, 2, 3, 4, 100)},{each(2, 3, 4, 5, 6)}"
  with_map(() => {
    rows = "# plot 7\n\n10 .\n# the gully\n0 42.5\n. .\n\n"
    expect run_command("submit-dense m - --date 2020-06-01 --at 2,3 --to {to}", rows)
      == if to == "3,5" {
        CommandResult { stdout: "patch 1: 3 cells in 2,3 to 3,5, surveyed 2020-06-01\n" }
      } else {
        failure(1, "the rows end at 3,5, and not at {to}")
      }
  })
}

test "a survey may be from today, but not from the future" with scenarios {
  with_map(() => {
    _ = output_of("submit-scattered m - --date {time.date(Clock.now())}", "1,1,5")
    later = time.date(Clock.now() + 48h)
    expect run_command("submit-scattered m - --date {later}", "1,1,5")
      == failure(1, "{later} is in the future")
  })
}

test "a survey with a mistyped year isn't laid under all the others" with scenarios {
  with_map(() => {
    expect run_command("submit-dense m - --date 0026-01-01 --at 0,0", "5\n")
      == failure(1, "0026-01-01 is before 1900")
  })
}

test "both kinds of survey may be from 1900 on, and a refused one takes no number" with scenarios {
  (command, input) =
    each(("submit-dense m - --at 5,5", "80\n"), ("submit-scattered m -", "5,5,80\n"))
  with_map(() => {
    before = back_up()
    for early in ["0001-01-01", "0202-06-01", "1026-12-31", "1899-12-31"] {
      expect run_command("{command} --date {early}", input) == failure(1, "{early} is before 1900")
    }

    expect back_up() == before
    expect output_of("{command} --date 1900-01-01", input)
      == "patch 1: 1 cell in 5,5 to 5,5, surveyed 1900-01-01\n"
  })
}

// A sheet that's accepted puts just these lines of cells on the map, and any other leaves it empty.
fn expect_all_or_none(outcome: CommandResult, cells: Str, should_accept: Bool) {
  is_accepted = should_accept and not cells.is_empty()
  expect outcome.exit_code == if is_accepted { 0 } else { 1 }
  expect output_of("read m --format csv")
    == "x,y,cover,date\n{if is_accepted { cells } else { "" }}"
}

// What a spreadsheet may have in a cell.
table Field | word: Str {
  cover     | "7"
  dot       | "."
  empty     | ""
  error     | "#N/A"
}

table LineEnd | characters: Str {
  lf          | "\n"
  cr_lf       | "\r\n"
  cr          | "\r"
}

test "a sheet is refused, or each of its covers is in its own cell" (
  rows: List<(Field, Field)>,
  end: LineEnd,
  has_title: Bool,
) with scenarios {
  var sheet = if has_title { "# north ridge{end.characters}" } else { "" }, cells = ""
  for y, (first, second) in rows {
    sheet.add("{first.word}\t{second.word}{end.characters}")
    for x, field in [first, second] {
      if field is :cover { cells.add("{x},{y},7,2020-06-01\n") }
    }
  }

  is_tidy = end is not :cr and rows.all(row => [row.0, row.1].all(field => field is :cover | :dot))
  with_map_of(1_000_000_000, () => {
    outcome = run_command("submit-dense m - --date 2020-06-01 --at 0,0", sheet)
    expect_all_or_none(outcome, cells, should_accept: is_tidy or outcome.exit_code == 0)
  })
}

// What a spreadsheet may have in place of a number.
table Slip | word: Str {
  empty    | ""
  dot      | "."
  no_value | "#N/A"
  bad_link | " #REF!"
  too_wide | "###"
  hash     | "#"
  number   | "#7"
  heading  | "x"
}

type Column = Int where 0 <= it < 3

// A line of a scattered survey's file.
type Entry = sample | slip(Column, Slip) | blank | comment | bare_comment

test "a scattered survey has every row of its sheet, or is refused for the first bad one" (
  entries: List<Entry>,
) with scenarios {
  var sheet = "", cells = "", bad_lines = List<Int>()
  for at, entry in entries {
    var fields = ["{at}", "0", "7"]
    if entry is :sample { cells.add("{at},0,7,2020-06-01\n") }
    if entry is :slip(column, slip) {
      fields[column] = slip.word
      bad_lines.push(at + 1)
    }

    sheet.add(match entry {
      :sample | :slip(_, _) => "{fields.join(",")}\n"
      :blank => " \t\n"
      :comment => " #\t{fields.join(",")}\n"
      :bare_comment => "#\r\n"
    })
  }

  with_map_of(1_000_000_000, () => {
    outcome = run_command("submit-scattered m - --date 2020-06-01", sheet)
    if bad_lines.first() is some(bad) { expect outcome.stderr.starts_with("fuelmap: line {bad}: ") }
    expect_all_or_none(outcome, cells, should_accept: bad_lines.is_empty())
  })
}

// A line of a dense survey's file.
table Line | characters: Str {
  covers   | "7 8"
  dots     | ". ."
  empty    | ""
  spaces   | "  "
  comment  | "# the gully"
}

test "a survey is refused for its first gap between rows, or else keeps each row's place" (
  lines: List<Line>,
  has_cr: Bool,
) with scenarios {
  sheet = lines.map(line => "{line.characters}{if has_cr { "\r" } else { "" }}\n").join("")
  var gaps = List<Int>(), cells = "", y = 0
  for at, line in lines {
    is_inside = has_row(lines[..at]) and has_row(lines[at..])
    if is_inside and line is :empty | :spaces { gaps.push(at + 1) }
    if line is :covers { cells.add("0,{y},7,2020-06-01\n1,{y},8,2020-06-01\n") }
    if has_row(lines[..=at]) and line is not :comment { y += 1 }
  }

  with_map_of(1_000_000_000, () => {
    outcome = run_command("submit-dense m - --date 2020-06-01 --at 0,0", sheet)
    if gaps.first() is some(gap) { expect outcome == failure(1, "line {gap}: {blank_row}") }
    expect_all_or_none(outcome, cells, should_accept: gaps.is_empty())
  })
}

fn has_row(lines: [Line]) -> Bool { lines.any(line => line is :covers | :dots) }
