// Runs commands on the map in the folder m, and says what they should print.
import server/scenarios { CommandResult, run_command }
import /src/samples { june }

pub fn failure(exit_code: Int, message: Str) -> CommandResult {
  CommandResult { exit_code, stderr: "fuelmap: {message}\n" }
}

// Runs a command that has to succeed, and returns what it printed.
pub fn output_of(arguments: Str, input: Str = "") -> Text {
  outcome = run_command(arguments, input)
  expect (outcome.exit_code, outcome.stderr) == (0, "")
  outcome.stdout
}

pub fn dense(at: Str, day: Int, rows: Str) {
  _ = output_of("submit-dense m - --date {june(day)} --at {at}", rows)
}

pub fn scattered(day: Int, lines: Str) {
  _ = output_of("submit-scattered m - --date {june(day)}", lines)
}

// Returns the rows of a square survey. Its file takes a little over two bytes a cell.
pub fn square_of(side: Int) -> Text { ("1 ".repeat(side) + "\n").repeat(side) }

pub fn words_of(line: Str) -> List<Text> { line.words().map(word => "{word}") }

pub fn spaced(ids: [Int]) -> Text { ids.map(id => "{id}").join(" ") }

// Each pick chooses one of the candidates, so two may choose the same.
pub fn pick_from(candidates: [Int], picks: [u8]) -> List<Int> {
  if candidates.is_empty() {
    []
  } else {
    picks.map(pick => candidates[Int(pick) % candidates.size])
  }
}

pub fn listed_ids() -> List<Int> {
  output_of("patches m").lines()[1..].filter_map(row => words_of(row)[0].to_int()).sorted()
}

// Returns the words that a read of this area prints as of a day in June, and then its counts.
pub fn read_as_of(day: Int, area: Str) -> (Text, Text) {
  outcome = run_command("read m {area} --as-of {june(day)} --stats")
  expect outcome.exit_code == 0
  (words_of(outcome.stdout).join(" "), outcome.stderr)
}

pub fn counts(opened: Int, buried: Int) -> Text {
  "tiles opened: {opened}, buried and skipped: {buried}\n"
}

// Between them, these commands show all that a change can alter.
pub const views_of_the_map: List<Text> = ["read m --format csv", "patches m", "surveys m"]

pub fn shown_map() -> List<Text> { views_of_the_map.map(command => output_of(command)) }

pub const survey_heading = "survey,date,left,top,right,bottom,cells,patch"

pub const history_heading = "survey,date,cover,patch"
