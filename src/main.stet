// The fuelmap command.
import cli
import io
import system
import time
import ./grid { Area, Cell, Extent }
import ./patch_reader { Damaged }
import ./report
import ./store
import ./survey { Survey }

// Keeps a map of dry brush, as dated survey patches that are laid over each other.
type Command =
  | init(map: cli.File, Init)  // start an empty map in a folder
  | submit_dense(map: cli.File, file: cli.FileOrDash, Dense)  // add a rectangle of covers
  | submit_scattered(map: cli.File, file: cli.FileOrDash, Scattered)  // add lines of x,y,cover
  | patches(map: cli.File)  // list the patches, newest first

data Init {
  width: Extent,   // cells from west to east
  height: Extent,  // cells from north to south
}

data Dense {
  date: time.Date,  // the day of the survey
  at: Cell,         // the rectangle's top left cell
}

data Scattered {
  date: time.Date,  // the day of the survey
}

Command is cli.Cli
Init is cli.Cli
Dense is cli.Cli { at as "--at X,Y" }
Scattered is cli.Cli

data FutureDate { date: time.Date }

FutureDate is Shown {
  fn text(self) -> Text { "{@date} is in the future" }
}

fn run(command: Command) {
  match command {
    :init(map, options) => store.create(map.path(), options.width, options.height)
    :submit_dense(map, file, options) => submit(map.path(), options.date, land => {
      survey.read_dense(io.reader_or_stdin(file.path()), options.at, land)
    })
    :submit_scattered(map, file, options) => submit(map.path(), options.date, land => {
      survey.read_scattered(io.reader_or_stdin(file.path()), land)
    })
    :patches(map) => store.view(map.path(), current => io.write_stdout(report.patch_list(current)))
  }
}

fn submit<E>(folder: Path, date: time.Date, read_survey: fn(Area) -> Survey fails E) {
  // A patch can't be taken back, so a mistyped year would bury every real survey until then. No
  // time zone is more than 14 hours ahead of UTC.
  if date > time.date(Clock.now() + 14h) { fail FutureDate { date } }

  // The input is read with no lock held, so that a slow pipe holds up nobody else.
  submitted = read_survey(store.view(folder, current => current.area()))
  io.write_stdout(report.sealed(store.submit(folder, submitted, date)))
}

const refused: u8 = 1
const storage_failed: u8 = 3

fn main() -> u8 {
  command = cli.read<Command>("fuelmap") catch e { return cli.report(e) }
  run(command) catch e {
    exit_code = match e {
      io.Error(_) | Damaged(_) => storage_failed
      else => refused
    }

    return io.report(exit_code, "fuelmap: {system.unquoted_line("{e}")}")
  }

  0
}
