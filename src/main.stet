// The fuelmap command.
import cli
import io
import system
import ./grid { Extent }
import ./patch_reader { Damaged }
import ./report
import ./store

// Keeps a map of dry brush, as dated survey patches that are laid over each other.
type Command =
  | init(map: cli.File, Init)  // start an empty map in a folder
  | patches(map: cli.File)     // list the patches, newest first

data Init {
  width: Extent,   // cells from west to east
  height: Extent,  // cells from north to south
}

Command is cli.Cli
Init is cli.Cli

fn run(command: Command) {
  match command {
    :init(map, options) => store.create(map.path(), options.width, options.height)
    :patches(map) => store.view(map.path(), current => io.write_stdout(report.patch_list(current)))
  }
}

const refused: u8 = 1
const storage_failed: u8 = 3

fn main() -> u8 {
  command = cli.read<Command>("fuelmap") catch e { return cli.report(e) }
  run(command) catch e {
    exit_code = match e {
      io.Error(_) | Damaged(_) => storage_failed
      else => refused
    }

    return io.report(exit_code, "fuelmap: {system.unquoted_line("{e}")}")
  }

  0
}
