// Crashes, failing and full disks, and commands that run at once.
import server/scenarios {
  check_all_or_nothing, check_concurrent, main_host, read_file_bytes, run_command, write_file,
}
import /src/main { with_map }
import /src/samples { june }
import ./helpers/commands { dense, output_of, scattered, square_of, views_of_the_map }
import ./helpers/disk { files_on_disk }
import ./helpers/maps { Action, Leftover, with_busy_map }

test "two commands at once act as if one ran after the other" (first: Action, second: Action)
    with scenarios {
  set_time_limit(120s)
  with_busy_map(() => {
    for action in Set.of([first, second]) { action.prepare() }
    check_concurrent(first.arguments, second.arguments, reads: views_of_the_map)
  })
}

test "a read as of a day sees all of a change that runs beside it, or none" with scenarios {
  set_time_limit(120s)
  with_busy_map(() => {
    action = each(Action.all)
    action.prepare()

    // On June 9 it reads a survey inside patch 3, and on June 11 that patch, which may be removed.
    check_concurrent(
      action.arguments,
      "read m --format csv --as-of {june(each(9, 11))}",
      reads: views_of_the_map,
    )
  })
}

test "whatever fails, a survey is added whole or not at all" with scenarios {
  set_time_limit(120s)
  action = each(Action.submit_dense, Action.submit_scattered)
  with_busy_map(() => check_all_or_nothing(action.arguments, reads: views_of_the_map))
}

test "whatever fails, a consolidation is made whole or not at all" with scenarios {
  with_busy_map(() => {
    dense("91,90", 13, "9\n")  // Now there are two groups.
    check_all_or_nothing("consolidate m", reads: views_of_the_map)
  })
}

test "whatever fails, all the named surveys are withdrawn or reinstated, or none" with scenarios {
  set_time_limit(120s)
  with_busy_map(() => {
    command = each("withdraw m 1 4", "reinstate m 1 4")
    if command.starts_with("reinstate") { _ = output_of("withdraw m 1 4") }
    check_all_or_nothing(command, reads: views_of_the_map + ["surveys m --at 32,0"])
  })
}

test "whatever fails, a map is started whole or not at all" with scenarios {
  with_map(() => check_all_or_nothing("init n --width 5 --height 5", reads: ["patches n"]))
}

test "the next change removes a draft that a crash left unlisted, and no other file"
    with scenarios {
  with_busy_map(() => {
    for name in ["000006.draft", "000009.draft", "9.patch", "9.draft", "notes"] {
      write_file("m/patches/{name}", "left")
    }

    scattered(20, "0,0,1\n")
    expect output_of("read m --to 0,0") == "     1@2020-06-20\n"
    expect files_on_disk().filter(path => path.ends_with(".draft")) == ["m/patches/9.draft"]
    expect ["9.patch", "notes"].all(name => read_file_bytes("m/patches/{name}") is not none)
  })
}

fn leave_room(bytes: Int) {
  main_host().edit_disk(disk => { disk.free_bytes = bytes })
}

// A map with two pairs of patches that are worth joining. Each pair takes some 4,000 bytes.
fn with_two_pairs(scene: fn()) {
  with_map(() => {
    for corner in ["0,0", "30,0", "0,70", "30,70"] { dense(corner, 1, square_of(30)) }
    scene()
  })
}

test "a consolidation that runs out of room doesn't keep the next survey out" with scenarios {
  with_two_pairs(() => {
    leave_room(5000)
    expect run_command("consolidate m --max-padding 0").exit_code == 3
    dense("70,0", 2, square_of(30))
  })
}

// The room grows by less than a catalog at a time, so each of the change's files fails in turn.
test "a change that runs out of room gives back all that it took" with scenarios {
  with_two_pairs(() => {
    write_file("rows", square_of(30))
    command =
      each("consolidate m --max-padding 0", "submit-dense m rows --date 2020-06-02 --at 0,0")
    before = files_on_disk()
    for room in 0..10_000 by 100 {
      leave_room(room)
      outcome = run_command(command)
      if outcome.exit_code == 0 { return }
      expect outcome.exit_code == 3 and outcome.stderr.ends_with("the disk is full\n")
      expect files_on_disk() == before
    }

    panic("there was room for the change")
  })
}

test "no file that the map doesn't use keeps a change out" with scenarios {
  with_two_pairs(() => {
    _ = output_of("join m 1 2")
    dense("0,0", 2, "2\n")
    _ = output_of("join m 5 6")
    write_file("rows", square_of(30))
    write_file("m/patches/{each(Leftover.all).name}", "x".repeat(5000))
    leave_room(1000)  // This is enough for a catalog, and too little for a patch.
    _ = output_of(each("join m 3 4", "submit-dense m rows --date 2020-06-02 --at 0,0"))
  })
}
