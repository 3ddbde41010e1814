// Looks at a map's files, backs them up and harms them, without the program's help.
import io
import server/scenarios {
  CommandResult, main_host, read_file_bytes, remove_file, run_command, write_file,
}
import /src/patch
import ./commands { failure }

// This is spelled out here, so that the tests notice if the program's names change.
pub fn name_of(number: Int, ending: Str = "patch") -> Text { "{number.zero_pad(6)}.{ending}" }

pub fn path_of(number: Int, ending: Str = "patch") -> Text { "m/patches/{name_of(number, ending)}" }

pub fn contents_of(path: Str) -> List<u8> { read_file_bytes(path) else panic("{path} is missing") }

pub fn files_on_disk() -> List<Text> { main_host().edit_disk(disk => disk.files.keys().sorted()) }

pub fn patch_files() -> List<Int> { ids_in(files_on_disk(), "patch") }

pub fn ids_in(paths: [Text], ending: Str) -> List<Int> {
  paths.filter_map(path => path.trim_prefix("m/patches/").trim_suffix(".{ending}").to_int())
}

// The contents of each file in a map's folder, by the path that it would have in the folder m.
pub type Backup = Map<Text, List<u8>>

pub fn back_up(folder: Str = "m") -> Backup {
  paths = files_on_disk().filter(path => path.starts_with("{folder}/"))
  Backup.of(paths, path => ("m{path.trim_prefix(folder)}", contents_of(path)))
}

// What's copied over the map. Neither removes a file.
pub type Restore = catalog_alone | whole_folder

pub fn restore(backup: Backup, how: Restore) {
  for path, contents in backup {
    if how is :whole_folder or path == "m/catalog" { write_file(path, contents) }
  }
}

// Works on the machine's files, as another program would.
pub fn by_hand(work: fn() fails io.Error) {
  main_host().run_function(() => work() catch e { panic("{e}") })
}

// Leaves just these files in the folder m.
pub fn reset_map(files: Backup) {
  by_hand(() => io.remove_tree("m"))
  restore(files, :whole_folder)
}

// Returns what a command prints and leaves, if nothing disturbs it.
pub fn run_alone(command: Str, files: Backup) -> (CommandResult, Backup) {
  reset_map(files)
  outcome = run_command(command)
  (outcome, back_up())
}

pub type Harm =
  | lost
  | emptied
  | first_tile_damaged
  // Just past the first cell. If that has a tile to itself, this is in the next tile, or in the
  // index if there's no other.
  | damaged_further_on

pub fn harm(id: Int, how: Harm) {
  match how {
    :lost => remove_file(path_of(id))
    :emptied => write_file(path_of(id), "")
    :first_tile_damaged => flip_bit(path_of(id), patch.magic.size)
    :damaged_further_on => flip_bit(path_of(id), patch.magic.size + 2)
  }
}

fn flip_bit(path: Str, at: Int) {
  var contents = contents_of(path)
  contents[at] ^= 1
  write_file(path, contents)
}

// What a command says if it needs a file that has been harmed in this way.
pub fn Harm.failure(self, id: Int) -> CommandResult {
  if self is :lost {
    return failure(3, "\"{path_of(id)}\": no such file or folder")
  }

  failure(3, "{name_of(id)} is damaged")
}

// What a withdrawal says of a survey whose file has been harmed in this way.
pub fn Harm.warning(self, id: Int) -> Text {
  reason = @failure(id).stderr.trim_prefix("fuelmap: ")
  "fuelmap: survey {id} can't be reinstated until {name_of(id)} is restored: {reason}"
}
