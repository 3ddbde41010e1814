// The fuelmap command.
import cli
import io
import system
import time
import ./catalog { Catalog }
import ./cell_history
import ./grid { Area, Cell, Extent }
import ./joining { is_padded_within }
import ./layers { PatchId }
import ./map_text { Format }
import ./past
import ./patch_reader { Damaged }
import ./pile { PaddingLimit, Pile }
import ./planner { ReadCost }
import ./report
import ./scan { Scan }
import ./store
import ./submitting
import ./survey { Survey }
import ./withdrawing

// Keeps a map of dry brush, as dated survey patches that are laid over each other.
type Command =
  | init(map: cli.File, Init)  // start an empty map in a folder
  | submit_dense(map: cli.File, file: cli.FileOrDash, Dense)  // add a rectangle of covers
  | submit_scattered(map: cli.File, file: cli.FileOrDash, Scattered)  // add lines of x,y,cover
  | read(map: cli.File, Read)  // print each cell's newest cover and its date
  | patches(map: cli.File)  // list the patches, newest first
  | surveys(map: cli.File, Surveys)  // list the surveys as CSV, newest first
  | consolidate(map: cli.File, Consolidation)  // join the patches that are worth joining
  | join(map: cli.File, patches: PatchIds, Joining)  // join these patches, if the rules allow it
  | withdraw(map: cli.File, surveys: SurveyNumbers)  // take these surveys off the map
  | reinstate(map: cli.File, surveys: SurveyNumbers)  // put withdrawn surveys back

type PatchIds = List<PatchId> where it.size > 0
type SurveyNumbers = List<Int> where it.size > 0

const default_padding = 25
const first_year = 1900

data Init {
  width: Extent,   // cells from west to east
  height: Extent,  // cells from north to south
}

data Dense {
  date: time.Date,  // the day of the survey
  at: Cell,         // the rectangle's top left cell
  to: Cell?,        // the bottom right cell, where the rows have to end
}

data Scattered {
  date: time.Date,  // the day of the survey
}

data Read {
  from: Cell?,        // the top left cell, if it isn't the map's
  to: Cell?,          // the bottom right cell, if it isn't the map's
  as_of: time.Date?,  // leave out the surveys that are dated after this day
  format: Format = :grid,
  stats: Bool,  // say on standard error how many tiles were opened
}

data Surveys {
  at: Position?,  // list the surveys that have a value in this cell, buried or not
}

// Unlike a Cell, this takes any two numbers, so every cell outside the map is refused alike.
data Position { x: Int, y: Int }

Position is Shown {
  fn text(self) -> Text { "{@x},{@y}" }
}

Position is FromText {
  misfit = "must be a cell, such as 40,25"

  fn read(text: Str) -> Position? { grid.read_pair(text).map(((x, y)) => Position { x, y }) }
}

data Consolidation {
  // the percentage of a joined patch that may be empty
  max_padding: PaddingLimit = default_padding,
  read_cost: ReadCost = 1024,  // how many empty cells are worth storing to save one read
  dry_run: Bool,               // say what would be joined, and change nothing
}

data Joining {
  // the percentage of a joined patch that may be empty
  max_padding: PaddingLimit = default_padding,
  dry_run: Bool,  // say what would be joined, and change nothing
}

Command is cli.Cli
Init is cli.Cli
Dense is cli.Cli { at as "--at X,Y", to as "--to X,Y" }
Scattered is cli.Cli
Surveys is cli.Cli { at as "--at X,Y" }

Consolidation is cli.Cli {
  max_padding as "--max-padding PERCENT", read_cost as "--read-cost CELLS"
}

Joining is cli.Cli { max_padding as "--max-padding PERCENT" }

Read is cli.Cli {
  from as "--from X,Y", to as "--to X,Y", as_of as "--as-of DATE", format as "--format"
}

type BadRequest =
  | early_date(time.Date)
  | future_date(time.Date)
  | backward_area
  | outside_map(land: Area)

BadRequest is Shown {
  fn text(self) -> Text {
    match self {
      :early_date(date) => "{date} is before {first_year}"
      :future_date(date) => "{date} is in the future"
      :backward_area => "--from is below or to the right of --to"
      :outside_map(land) => "the map only goes from {land}"
    }
  }
}

fn run(command: Command) {
  // No patch is listed in place of others if it's padded beyond the limit on the command line.
  claim before Catalog.replace(_, _, joined) {
    match command {
      :consolidate(_, options) =>
        not options.dry_run and is_padded_within(joined, options.max_padding)
      :join(_, _, options) => not options.dry_run and is_padded_within(joined, options.max_padding)
      else => false
    }
  }

  // A command opens one map, once.
  claim store.open.calls.size + store.create.calls.size <= 1

  // No command stores a survey from before 1900.
  claim before submitting.submit(_, _, date) { date.year >= 1900 }

  match command {
    :init(map, options) => store.create(map.path(), options.width, options.height)
    :submit_dense(map, file, options) => submit(map.path(), options.date, land => {
      survey.read_dense(io.reader_or_stdin(file.path()), options.at, options.to, land)
    })
    :submit_scattered(map, file, options) => submit(map.path(), options.date, land => {
      survey.read_scattered(io.reader_or_stdin(file.path()), land)
    })
    :read(map, options) => read_area(map.path(), options)
    :patches(map) => store.view(store.open(map.path(), :to_read), current => {
      io.write_stdout(report.patch_list(current))
    })
    :surveys(map, options) => list_surveys(map.path(), options)
    :consolidate(map, options) => {
      common = Joining { max_padding: options.max_padding, dry_run: options.dry_run }
      join(map.path(), common, (edit pile) => planner.consolidate(edit pile, options.read_cost))
    }
    :join(map, patches, options) =>
      join(map.path(), options, (edit pile) => pile.join(Set.of(patches)))
    :withdraw(map, surveys) => {
      taken_apart = withdrawing.withdraw(store.open(map.path(), :to_change), Set.of(surveys))
      io.write_stdout(report.withdrawal(Set.of(surveys), taken_apart))
    }
    :reinstate(map, surveys) => {
      withdrawing.reinstate(store.open(map.path(), :to_change), Set.of(surveys))
      io.write_stdout(report.reinstatement(Set.of(surveys)))
    }
  }
}

fn submit<E>(map: Path, date: time.Date, read_survey: fn(Area) -> Survey fails E) {
  // A year that was mistyped as 0026 would put the survey under all the others.
  if date.year < first_year { fail BadRequest.early_date(date) }

  // A mistyped year would bury every real survey until someone noticed it. No time zone is more
  // than 14 hours ahead of UTC.
  if date > time.date(Clock.now() + 14h) { fail BadRequest.future_date(date) }

  // The input is read with no lock held, so that a slow pipe holds up nobody else.
  folder = store.open(map, :to_change)
  submitted = read_survey(store.view(folder, current => current.area()))
  io.write_stdout(report.sealed(submitting.submit(folder, submitted, date)))
}

fn read_area(map: Path, options: Read) {
  // So that function's claims, about which tiles it opens, cover the whole of a read.
  claim never uses patch_reader.Reader.open_tile except [Scan.read_square]

  // No square that's printed has a value from after the day on the command line.
  claim every Scan.next(_) returned found {
    if found is some(shown) { scan.has_nothing_after(shown, options.as_of) }
  }

  // A plain read uses just the listed patches, and one as of a day those that were chosen for it.
  claim before Scan.new(_, patches, _, as_of) {
    as_of == options.as_of and last store.load_catalog(_) returned current and match as_of {
      none => patches == current.patches
      some(day) => patches == current.patches_as_of(day)
    }
  }

  // Nothing is read as of a day until the old joins have been checked, for that day and area.
  claim before Scan.new(_, _, area, as_of) {
    if as_of is some(day) {
      last store.load_catalog(_) returned current
        and past.check_old_joins(_, current, area, day) returned _
    }
  }

  folder = store.open(map, :to_read)
  store.view(folder, current => {
    area = chosen_area(options, current.area())
    patches = match options.as_of {
      none => current.patches
      some(day) => past.choose_patches(folder.patches, current, area, day)
    }

    var tiles = Scan(folder.patches, patches, area, options.as_of)
    io.with_stdout(out => map_text.print(edit tiles, area, options.format, out))
    if options.stats { io.print_error(report.read_stats(tiles)) }
  })
}

fn chosen_area(options: Read, land: Area) -> Area {
  first = options.from else Cell { x: land.left, y: land.top }
  last = options.to else Cell { x: land.right, y: land.bottom }
  if not land.contains(first.area().around(last.area())) { fail BadRequest.outside_map(land) }
  if first.x > last.x or first.y > last.y { fail BadRequest.backward_area }
  Area { left: first.x, top: first.y, right: last.x, bottom: last.y }
}

fn list_surveys(map: Path, options: Surveys) {
  folder = store.open(map, :to_read)
  lines = store.view(folder, current => {
    at = options.at else return report.survey_list(current)
    if not current.area().has(at.x, at.y) { fail BadRequest.outside_map(current.area()) }
    cell = Cell { x: at.x, y: at.y }
    report.history(cell_history.find(folder.patches, current, cell))
  })

  io.write_stdout(lines)
}

fn join<E>(map: Path, options: Joining, choose: fn(edit Pile) fails E) {
  made = if options.dry_run {
    joining.preview(store.open(map, :to_read), options.max_padding, choose)
  } else {
    joining.join(store.open(map, :to_change), options.max_padding, choose)
  }

  io.write_stdout(report.joins(made))
}

const refused: u8 = 1
const storage_failed: u8 = 3

fn main() -> u8 {
  command = cli.read<Command>("fuelmap") catch e { return cli.report(e) }
  run(command) catch e {
    exit_code = match e {
      io.Error(_) | Damaged(_) | store.OlderCatalog(_) | store.Replaced(_) => storage_failed
      else => refused
    }

    return io.report(exit_code, "fuelmap: {system.unquoted_line("{e}")}")
  }

  0
}
