// A command keeps to one map, though another is moved in or copied over it meanwhile.
import file_details
import io
import sim
import server/scenarios { run_command, start_command, write_file }
import /src/main { with_map_of }
import ./helpers/commands { dense, output_of, scattered }
import ./helpers/disk { Backup, back_up, by_hand, files_on_disk, reset_map, restore, run_alone }
import ./helpers/maps { Action, Leftover, uses_of_the_map, with_busy_map }

// Moves m to m.old, and this folder or link into its place.
fn swap_in(other: Path) {
  by_hand(() => {
    io.rename("m", "m.old")
    io.rename(other, "m")
  })
}

test "a survey doesn't go into a smaller map that's moved in while its input is awaited"
    with scenarios {
  with_map_of(1000, () => {
    _ = output_of("init small --width 100 --height 100")
    submission = start_command("submit-scattered m - --date 2020-06-01")
    scenarios.wait(1s)
    swap_in("small")
    submission.type_text("900,900,50\n")
    submission.close_input()
    expect submission.wait_for_exit(1m) == 0
    expect output_of("patches m") == "100 x 100 cells, 0 patches\n"
    expect output_of("read m.old --format csv") == "x,y,cover,date\n900,900,50,2020-06-01\n"
  })
}

test "a survey doesn't go into a smaller map that's copied over while its input is awaited"
    with scenarios {
  with_map_of(1000, () => {
    _ = output_of("init small --width 100 --height 100")
    submission = start_command("submit-scattered m - --date 2020-06-01")
    scenarios.wait(1s)
    restore(back_up("small"), :whole_folder)
    submission.type_text("900,900,50\n")
    submission.close_input()
    expect submission.wait_for_exit(1m) == 3
    expect submission.stderr() == "fuelmap: the map was replaced while this command ran\n"
    expect back_up() == back_up("small")
  })
}

test "a newer copy isn't lost if it's copied over the map while a change writes its patch"
    with scenarios {
  with_busy_map(() => {
    command = each(Action.submit_dense, Action.consolidate).arguments
    older = back_up()
    scattered(20, "0,0,1\n")
    newer = back_up()
    for operation in 1..=1000 {
      reset_map(older)
      (outcome, was_copied) = sim.pause_at_file_operation(
        operation,
        1m,
        () => run_command(command),
        _ => {
          is_writing = files_on_disk().any(path => path.starts_with("m/patches/.000006.draft"))
          if is_writing { restore(newer, :whole_folder) }
          is_writing
        },
      )

      if was_copied == true {
        expect (outcome.exit_code, outcome.stdout) == (3, "")
        expect back_up() == newer
        return
      }
    }

    panic("the change writes a patch")
  })
}

// Starts afresh, with one map at m and the other at n. Those are folders, or links to a and b.
fn lay_out(first: Backup, second: Backup, are_links: Bool) {
  by_hand(() => {
    names: List<Path> = ["m", "m.old", "n", "a", "b"]
    for name in names { io.remove_tree(name) }
    if are_links {
      file_details.make_symlink("a", "m")
      file_details.make_symlink("b", "n")
    }
  })

  folders = if are_links { ["a", "b"] } else { ["m", "n"] }
  for (folder, files) in [(folders[0], first), (folders[1], second)] {
    for path, contents in files { write_file("{folder}{path.trim_prefix("m")}", contents) }
  }
}

// Puts the second map in the first one's place, before each of the command's file operations.
fn expect_to_keep_to_one(command: Str, first: Backup, second: Backup, are_links: Bool) {
  (on_first, on_second) = (run_alone(command, first), run_alone(command, second))
  for operation in 1..=1000 {
    lay_out(first, second, are_links)
    (outcome, swapped) =
      sim.pause_at_file_operation(operation, 1m, () => run_command(command), _ => swap_in("n"))
    if swapped is none { return }

    left = if are_links { (back_up("a"), back_up("b")) } else { (back_up("m.old"), back_up("m")) }
    expect (outcome, left) == (on_first.0, (on_first.1, second))
      or (outcome, left) == (on_second.0, (first, on_second.1))
  }

  panic("the command ends")
}

test "whenever its folder is replaced, a command works wholly on one map" with scenarios {
  set_time_limit(120s)
  with_busy_map(() => {
    command = each(uses_of_the_map)
    if command.starts_with("reinstate") { Action.reinstate.prepare() }
    var first = back_up()
    dense("31,0", 9, "7 7\n")
    var second = back_up()
    for leftover in [Leftover.half_written_draft, Leftover.second_of_a_killed_change] {
      first["m/patches/{leftover.name}"] = []
      second["m/patches/{leftover.name}"] = []
    }

    if each(false, true) { swap(edit first, edit second) }
    expect_to_keep_to_one(command, first, second, are_links: each(false, true))
  })
}

test "init doesn't overwrite a map that's moved in" with scenarios {
  with_busy_map(() => {
    no_map = Backup.of_pairs([("m/notes", [])])
    expect_to_keep_to_one("init m --width 5 --height 5", no_map, back_up(), each(false, true))
  })
}
