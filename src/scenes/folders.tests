// Starting a map, and telling a damaged one from none at all.
import server/scenarios { CommandResult, remove_file, run_command, write_file }
import /src/main { with_map }
import ./helpers/commands { dense, failure }
import ./helpers/disk { contents_of, files_on_disk, path_of }
import ./helpers/maps { Action, with_busy_map }

test "a map starts empty, and isn't started twice" with scenarios {
  with_map(() => {
    expect run_command("init m --width 5 --height 5")
      == failure(1, "that folder already holds a map")
    expect run_command("patches m") == CommandResult { stdout: "100 x 100 cells, 0 patches\n" }
    expect run_command("patches other") == failure(1, "there's no map in that folder")
    expect run_command("init other --width 0 --height 5").exit_code == 2
  })
}

test "a new map isn't started over the patches of a lost catalog" with scenarios {
  with_map(() => {
    write_file("lost/patches/000001.{each("patch", "draft", "revision")}", "a survey")
    expect run_command("init lost --width 5 --height 5")
      == failure(1, "that folder already holds a map")
  })
}

test "a damaged catalog is reported" with scenarios {
  with_map(() => {
    saved = contents_of("m/catalog")
    write_file("m/catalog", saved[..saved.size - 1])
    expect run_command("patches m") == failure(3, "the catalog is damaged")
  })
}

test "a map that has lost its catalog is reported as damaged, and not as absent" with scenarios {
  with_map(() => {
    dense("0,0", 1, "1\n")
    remove_file("m/catalog")
    expect run_command("patches m") == failure(3, "\"m/catalog\": no such file or folder")
  })
}

test "whichever part of a map is lost, no command says that there's no map" with scenarios {
  with_busy_map(() => {
    action = each(Action.all)
    action.prepare()
    lost = each("m/catalog", path_of(3), "m/patches")
    for path in files_on_disk() {
      if not path.starts_with("m/") or path.starts_with(lost) { continue }
      write_file("n/{path}", contents_of(path))
    }

    outcome = run_command(action.arguments.replace(" m", " n/m"))

    // A submission opens no other patch, and the last two only open those that come back.
    is_unaffected = lost.ends_with(".patch")
      and action is :submit_dense | :submit_scattered | :withdraw | :reinstate
    expect outcome.exit_code == if is_unaffected { 0 } else { 3 }
    expect run_command("init n/m --width 5 --height 5").exit_code == 1
  })
}
