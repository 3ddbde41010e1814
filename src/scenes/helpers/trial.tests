// Takes each step of a history on both the real map and the plain model, and compares them.
import server/scenarios { CommandResult, run_command }
import /src/model { Day, Model, Place, Rectangle, Region, Sample }
import /src/pile { PaddingLimit }
import /src/planner { ReadCost }
import /src/samples { june }
import ./commands { dense, failure, output_of, pick_from, scattered, spaced, words_of }
import ./disk { patch_files }

pub data Corners { x: (Place, Place), y: (Place, Place) }

const all_places = Corners { x: (:first, :seventh), y: (:first, :seventh) }

fn cell_at(region: Region, x: Place, y: Place) -> (Int, Int) { (region.x + x.at, region.y + y.at) }

pub fn Corners.area(self, region: Region) -> Rectangle {
  Rectangle.around([cell_at(region, @x.0, @y.0), cell_at(region, @x.1, @y.1)])
}

// Which cells of a dense survey weren't surveyed.
pub type Dots = nowhere | speckled | left_edge | right_edge | all_edges | every_other_tile

fn Dots.has(self, x: Int, y: Int, area: Rectangle) -> Bool {
  match self {
    :nowhere => false
    :speckled => area.left < x < area.right and (x + y) % 3 == 0
    :left_edge => x == area.left
    :right_edge => x == area.right
    :all_edges => x == area.left or x == area.right or y == area.top or y == area.bottom
    :every_other_tile => (x / 32 + y / 32) % 2 == 0
  }
}

pub type Step =
  | dense(Day, Corners, Dots)
  | scattered(Day, (Place, Place), more: List<(Place, Place)>)
  | join(first: u8, second: u8, more: List<u8>, PaddingLimit)
  | consolidate(PaddingLimit, ReadCost)
  | withdraw(first: u8, more: List<u8>)
  | reinstate(first: u8, more: List<u8>)
  | move_to(Region)

// The real map in the folder m, its model, and the region where the crews are working.
pub data Trial { model: Model = Model {}, region: Region }

fn Trial.sample(self, x: Int, y: Int, day: Day) -> Sample {
  order = @model.next_id
  hundredths = if (x + y + order) % 7 == 0 { 0 } else { (x + 75 * y + 1250 * order) % 10_001 }
  Sample { x, y, hundredths, day, order }
}

fn Trial.submit_dense(edit self, day: Day, area: Rectangle, dots: Dots) {
  var samples = List<Sample>(), rows = ""
  for y in area.top..=area.bottom {
    for x in area.left..=area.right {
      is_dot = dots.has(x, y, area)
      if not is_dot { samples.push(@sample(x, y, day)) }
      rows.add(if is_dot { ". " } else { "{@sample(x, y, day).cover()} " })
    }

    rows.add("\n")
  }

  command = "submit-dense m - --date {june(day)} --at {area.left},{area.top}"
  if samples.is_empty() {
    expect run_command(command, rows) == failure(1, "the survey has no values")
    return
  }

  _ = output_of(command, rows)
  @model.submit(model.Patch { is_dense: true, bounds: area, samples })
}

fn Trial.submit_scattered(edit self, day: Day, places: [(Place, Place)]) {
  cells = Set.of(places).map(((x, y)) => cell_at(@region, x, y))
  samples = cells.map(((x, y)) => @sample(x, y, day))
  scattered(day, samples.map(sample => "{sample.x},{sample.y},{sample.cover()}").join("\n"))
  @model.submit(model.Patch { is_dense: false, bounds: Rectangle.around(cells), samples })
}

// Each pick chooses one of the patches that are left. The join has to be refused just when the
// model says that it breaks a rule.
fn Trial.join(edit self, picks: [u8], limit: PaddingLimit) {
  var left = @model.patches.keys().sorted()
  if left.size < 2 { return }
  members = picks.first_items(left.size).map(pick => left.remove(Int(pick) % left.size))
  var joined = copy @model
  line = joined.join(members)
  objections = joined.objections(@model.next_id, limit)
  outcome = run_command("join m {spaced(members)} --max-padding {limit}")
  if objections.is_empty() {
    expect outcome == CommandResult { stdout: "{line}\n" }
    @model = joined
  } else {
    expect objections.map(reason => failure(1, reason)).has(outcome)
  }
}

fn Trial.consolidate(edit self, limit: PaddingLimit, read_cost: ReadCost) {
  command = "consolidate m --max-padding {limit} --read-cost {read_cost}"
  first_id = @model.next_id
  for line in output_of(command).lines() {
    if line == "no patches are worth joining" { continue }
    (names, _) = line.trim_prefix("joined ").cut_text(" into")
    members = names.split(',').map(id => id.trim().to_int() else panic("not an id"))
    expect @model.join(members) == line
  }

  for id in first_id..@model.next_id { expect @model.objections(id, limit) == [] }

  expect output_of(command) == "no patches are worth joining\n"
}

fn Trial.withdraw(edit self, picks: [u8]) {
  ids = pick_from(@model.standing(), picks)
  if not ids.is_empty() {
    expect output_of("withdraw m {spaced(ids)}") == @model.withdraw(ids)
  }
}

fn Trial.reinstate(edit self, picks: [u8]) {
  ids = pick_from(@model.withdrawn.keys(), picks)
  if not ids.is_empty() {
    expect output_of("reinstate m {spaced(ids)}") == @model.reinstate(ids)
  }
}

pub fn Trial.apply(edit self, step: Step) {
  match step {
    :dense(day, corners, dots) => @submit_dense(day, corners.area(@region), dots)
    :scattered(day, place, more) => @submit_scattered(day, more + [place])
    :join(first, second, more, limit) => @join([first, second] + more, limit)
    :consolidate(limit, read_cost) => @consolidate(limit, read_cost)
    :withdraw(first, more) => @withdraw([first] + more)
    :reinstate(first, more) => @reinstate([first] + more)
    :move_to(region) => @region = region
  }
}

// Reads an area, and checks which tiles that took.
fn read_like(expected: Model, area: Rectangle, options: Str) -> Text {
  corners = "--from {area.left},{area.top} --to {area.right},{area.bottom}"
  outcome = run_command("read m {corners} {options} --stats")
  expect (outcome.exit_code, outcome.stderr) == (0, expected.stats(area))
  outcome.stdout
}

fn expect_both_formats(expected: Model, area: Rectangle, options: Str = "") {
  rows = read_like(expected, area, "--format grid {options}").lines()
  expect rows.map(line => words_of(line)) == expected.grid(area)
  expect read_like(expected, area, "--format csv {options}") == expected.csv(area)
}

pub fn Trial.expect_same_past(self, view: Corners, day: Day) {
  expect_both_formats(@model.as_of(day), view.area(@region), "--as-of {june(day)}")
}

pub fn Trial.expect_same_map(self, view: Corners) {
  expect_both_formats(@model, view.area(@region))
  (x, y) = cell_at(@region, view.x.0, view.y.0)
  expect output_of("surveys m --at {x},{y}") == @model.history(x, y)
}

pub fn Trial.expect_same_everywhere(self) {
  @expect_same_map(all_places)
  land = Rectangle { left: 0, top: 0, right: 999_999_999, bottom: 999_999_999 }
  expect output_of("read m --format csv") == @model.csv(land)

  // This cuts through the first region and the last, and takes in all that's between.
  middle = Rectangle.around([cell_at(:near, :third, :fifth), cell_at(:far, :fifth, :third)])
  expect read_like(@model, middle, "--format csv") == @model.csv(middle)
  for day in 1..=4 {
    past = @model.as_of(day)
    expect read_like(past, land, "--format csv --as-of {june(day)}") == past.csv(land)
  }

  rows = output_of("patches m").lines().map(line => words_of(line).join(" "))
  expect rows[min(2, rows.size)..] == @model.listing()
  expect output_of("surveys m") == @model.survey_list()
  expect patch_files() == Set.of(@model.surveys.keys() + @model.patches.keys()).keys().sorted()
}
