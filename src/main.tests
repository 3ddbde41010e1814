// These tests run the real main on a simulated machine.
import file_details
import sim
import server/scenarios {
  CommandResult, check_all_or_nothing, check_concurrent, main_host, read_file_bytes, remove_file,
  run_command, start_command, write_file,
}
import ./samples { june }
import ./scenes/helpers/commands {
  dense, failure, output_of, scattered, square_of, views_of_the_map,
}
import ./scenes/helpers/disk {
  Backup, back_up, by_hand, contents_of, files_on_disk, path_of, reset_map, restore, run_alone,
}
import ./scenes/helpers/maps { Action, Leftover, uses_of_the_map, with_busy_map }

// Runs a test's commands beside an empty map, in the folder m.
pub fn with_map(scene: fn()) { with_map_of(100, scene) }

pub fn with_map_of(side: Int, scene: fn()) {
  scenarios.run(main, autostart: false, () => {
    expect run_command("init m --width {side} --height {side}") == CommandResult {}
    scene()
  })
}

test "a map starts empty, and isn't started twice" with scenarios {
  with_map(() => {
    expect run_command("init m --width 5 --height 5")
      == failure(1, "that folder already holds a map")
    expect run_command("patches m") == CommandResult { stdout: "100 x 100 cells, 0 patches\n" }
    expect run_command("patches other") == failure(1, "there's no map in that folder")
    expect run_command("init other --width 0 --height 5").exit_code == 2
  })
}

test "a new map isn't started over the patches of a lost catalog" with scenarios {
  with_map(() => {
    write_file("lost/patches/000001.{each("patch", "draft", "revision")}", "a survey")
    expect run_command("init lost --width 5 --height 5")
      == failure(1, "that folder already holds a map")
  })
}

test "a damaged catalog is reported" with scenarios {
  with_map(() => {
    saved = contents_of("m/catalog")
    write_file("m/catalog", saved[..saved.size - 1])
    expect run_command("patches m") == failure(3, "the catalog is damaged")
  })
}

test "a map that has lost its catalog is reported as damaged, and not as absent" with scenarios {
  with_map(() => {
    dense("0,0", 1, "1\n")
    remove_file("m/catalog")
    expect run_command("patches m") == failure(3, "\"m/catalog\": no such file or folder")
  })
}

test "whichever part of a map is lost, no command says that there's no map" with scenarios {
  with_busy_map(() => {
    action = each(Action.all)
    action.prepare()
    lost = each("m/catalog", path_of(3), "m/patches")
    for path in files_on_disk() {
      if not path.starts_with("m/") or path.starts_with(lost) { continue }
      write_file("n/{path}", contents_of(path))
    }

    outcome = run_command(action.arguments.replace(" m", " n/m"))

    // A submission opens no other patch, and the last two only open those that come back.
    is_unaffected = lost.ends_with(".patch")
      and action is :submit_dense | :submit_scattered | :withdraw | :reinstate
    expect outcome.exit_code == if is_unaffected { 0 } else { 3 }
    expect run_command("init n/m --width 5 --height 5").exit_code == 1
  })
}

test "two commands at once act as if one ran after the other" (first: Action, second: Action)
    with scenarios {
  set_time_limit(120s)
  with_busy_map(() => {
    for action in Set.of([first, second]) { action.prepare() }
    check_concurrent(first.arguments, second.arguments, reads: views_of_the_map)
  })
}

test "a read as of a day sees all of a change that runs beside it, or none" with scenarios {
  set_time_limit(120s)
  with_busy_map(() => {
    action = each(Action.all)
    action.prepare()

    // On June 9 it reads a survey inside patch 3, and on June 11 that patch, which may be removed.
    check_concurrent(
      action.arguments,
      "read m --format csv --as-of {june(each(9, 11))}",
      reads: views_of_the_map,
    )
  })
}

test "whatever fails, a survey is added whole or not at all" with scenarios {
  set_time_limit(120s)
  action = each(Action.submit_dense, Action.submit_scattered)
  with_busy_map(() => check_all_or_nothing(action.arguments, reads: views_of_the_map))
}

test "whatever fails, a consolidation is made whole or not at all" with scenarios {
  with_busy_map(() => {
    dense("91,90", 13, "9\n")  // Now there are two groups.
    check_all_or_nothing("consolidate m", reads: views_of_the_map)
  })
}

test "whatever fails, all the named surveys are withdrawn or reinstated, or none" with scenarios {
  set_time_limit(120s)
  with_busy_map(() => {
    command = each("withdraw m 1 4", "reinstate m 1 4")
    if command.starts_with("reinstate") { _ = output_of("withdraw m 1 4") }
    check_all_or_nothing(command, reads: views_of_the_map + ["surveys m --at 32,0"])
  })
}

test "whatever fails, a map is started whole or not at all" with scenarios {
  with_map(() => check_all_or_nothing("init n --width 5 --height 5", reads: ["patches n"]))
}

test "the next change removes a draft that a crash left unlisted, and no other file"
    with scenarios {
  with_busy_map(() => {
    for name in ["000006.draft", "000009.draft", "9.patch", "9.draft", "notes"] {
      write_file("m/patches/{name}", "left")
    }

    scattered(20, "0,0,1\n")
    expect output_of("read m --to 0,0") == "     1@2020-06-20\n"
    expect files_on_disk().filter(path => path.ends_with(".draft")) == ["m/patches/9.draft"]
    expect ["9.patch", "notes"].all(name => read_file_bytes("m/patches/{name}") is not none)
  })
}

fn leave_room(bytes: Int) {
  main_host().edit_disk(disk => { disk.free_bytes = bytes })
}

// A map with two pairs of patches that are worth joining. Each pair takes some 4,000 bytes.
fn with_two_pairs(scene: fn()) {
  with_map(() => {
    for corner in ["0,0", "30,0", "0,70", "30,70"] { dense(corner, 1, square_of(30)) }
    scene()
  })
}

test "a consolidation that runs out of room doesn't keep the next survey out" with scenarios {
  with_two_pairs(() => {
    leave_room(5000)
    expect run_command("consolidate m --max-padding 0").exit_code == 3
    dense("70,0", 2, square_of(30))
  })
}

// The room grows by less than a catalog at a time, so each of the change's files fails in turn.
test "a change that runs out of room gives back all that it took" with scenarios {
  with_two_pairs(() => {
    write_file("rows", square_of(30))
    command =
      each("consolidate m --max-padding 0", "submit-dense m rows --date 2020-06-02 --at 0,0")
    before = files_on_disk()
    for room in 0..10_000 by 100 {
      leave_room(room)
      outcome = run_command(command)
      if outcome.exit_code == 0 { return }
      expect outcome.exit_code == 3 and outcome.stderr.ends_with("the disk is full\n")
      expect files_on_disk() == before
    }

    panic("there was room for the change")
  })
}

test "no file that the map doesn't use keeps a change out" with scenarios {
  with_two_pairs(() => {
    _ = output_of("join m 1 2")
    dense("0,0", 2, "2\n")
    _ = output_of("join m 5 6")
    write_file("rows", square_of(30))
    write_file("m/patches/{each(Leftover.all).name}", "x".repeat(5000))
    leave_room(1000)  // This is enough for a catalog, and too little for a patch.
    _ = output_of(each("join m 3 4", "submit-dense m rows --date 2020-06-02 --at 0,0"))
  })
}

// Moves m to m.old, and this folder or link into its place.
fn swap_in(other: Path) {
  by_hand(() => {
    io.rename("m", "m.old")
    io.rename(other, "m")
  })
}

test "a survey doesn't go into a smaller map that's moved in while its input is awaited"
    with scenarios {
  with_map_of(1000, () => {
    _ = output_of("init small --width 100 --height 100")
    submission = start_command("submit-scattered m - --date 2020-06-01")
    scenarios.wait(1s)
    swap_in("small")
    submission.type_text("900,900,50\n")
    submission.close_input()
    expect submission.wait_for_exit(1m) == 0
    expect output_of("patches m") == "100 x 100 cells, 0 patches\n"
    expect output_of("read m.old --format csv") == "x,y,cover,date\n900,900,50,2020-06-01\n"
  })
}

test "a survey doesn't go into a smaller map that's copied over while its input is awaited"
    with scenarios {
  with_map_of(1000, () => {
    _ = output_of("init small --width 100 --height 100")
    submission = start_command("submit-scattered m - --date 2020-06-01")
    scenarios.wait(1s)
    restore(back_up("small"), :whole_folder)
    submission.type_text("900,900,50\n")
    submission.close_input()
    expect submission.wait_for_exit(1m) == 3
    expect submission.stderr() == "fuelmap: the map was replaced while this command ran\n"
    expect back_up() == back_up("small")
  })
}

test "a newer copy isn't lost if it's copied over the map while a change writes its patch"
    with scenarios {
  with_busy_map(() => {
    command = each(Action.submit_dense, Action.consolidate).arguments
    older = back_up()
    scattered(20, "0,0,1\n")
    newer = back_up()
    for operation in 1..=1000 {
      reset_map(older)
      (outcome, was_copied) = sim.pause_at_file_operation(
        operation,
        1m,
        () => run_command(command),
        _ => {
          is_writing = files_on_disk().any(path => path.starts_with("m/patches/.000006.draft"))
          if is_writing { restore(newer, :whole_folder) }
          is_writing
        },
      )

      if was_copied == true {
        expect (outcome.exit_code, outcome.stdout) == (3, "")
        expect back_up() == newer
        return
      }
    }

    panic("the change writes a patch")
  })
}

// Starts afresh, with one map at m and the other at n. Those are folders, or links to a and b.
fn lay_out(first: Backup, second: Backup, are_links: Bool) {
  by_hand(() => {
    names: List<Path> = ["m", "m.old", "n", "a", "b"]
    for name in names { io.remove_tree(name) }
    if are_links {
      file_details.make_symlink("a", "m")
      file_details.make_symlink("b", "n")
    }
  })

  folders = if are_links { ["a", "b"] } else { ["m", "n"] }
  for (folder, files) in [(folders[0], first), (folders[1], second)] {
    for path, contents in files { write_file("{folder}{path.trim_prefix("m")}", contents) }
  }
}

// Puts the second map in the first one's place, before each of the command's file operations.
fn expect_to_keep_to_one(command: Str, first: Backup, second: Backup, are_links: Bool) {
  (on_first, on_second) = (run_alone(command, first), run_alone(command, second))
  for operation in 1..=1000 {
    lay_out(first, second, are_links)
    (outcome, swapped) =
      sim.pause_at_file_operation(operation, 1m, () => run_command(command), _ => swap_in("n"))
    if swapped is none { return }

    left = if are_links { (back_up("a"), back_up("b")) } else { (back_up("m.old"), back_up("m")) }
    expect (outcome, left) == (on_first.0, (on_first.1, second))
      or (outcome, left) == (on_second.0, (first, on_second.1))
  }

  panic("the command ends")
}

test "whenever its folder is replaced, a command works wholly on one map" with scenarios {
  set_time_limit(120s)
  with_busy_map(() => {
    command = each(uses_of_the_map)
    if command.starts_with("reinstate") { Action.reinstate.prepare() }
    var first = back_up()
    dense("31,0", 9, "7 7\n")
    var second = back_up()
    for leftover in [Leftover.half_written_draft, Leftover.second_of_a_killed_change] {
      first["m/patches/{leftover.name}"] = []
      second["m/patches/{leftover.name}"] = []
    }

    if each(false, true) { swap(edit first, edit second) }
    expect_to_keep_to_one(command, first, second, are_links: each(false, true))
  })
}

test "init doesn't overwrite a map that's moved in" with scenarios {
  with_busy_map(() => {
    no_map = Backup.of_pairs([("m/notes", [])])
    expect_to_keep_to_one("init m --width 5 --height 5", no_map, back_up(), each(false, true))
  })
}
