// A catalog or a backup that's put back mustn't destroy a later survey, or pass for current.
import sim
import server/scenarios { CommandResult, power_loss, remove_file, run_command, write_file }
import /src/main { with_map }
import ./helpers/commands {
  dense, failure, history_heading, listed_ids, output_of, scattered, shown_map, words_of,
}
import ./helpers/disk {
  Restore, back_up, files_on_disk, ids_in, name_of, patch_files, path_of, restore,
}
import ./helpers/maps { Action, Leftover, uses_of_the_map, with_busy_map }

fn older_than(id: Int, ending: Str = "patch") -> CommandResult {
  failure(3, "the catalog is older than the patches, starting with {name_of(id, ending)}")
}

test "an older catalog is reported, and the later surveys outlast it" with scenarios {
  with_map(() => {
    dense("0,0", 1, "1\n")
    older = back_up()
    for x in 1..=3 { dense("{x},0", 2, "2\n") }
    (newer, shown) = (back_up(), output_of("read m --format csv"))

    restore(older, each(Restore.all))
    expect run_command(each("join m 1 9", "read m")) == older_than(2)
    restore(newer, :catalog_alone)
    expect output_of("read m --format csv") == shown
  })
}

test "a catalog from before a withdrawal or a reinstatement is reported, and can be kept or undone"
    with scenarios {
  with_busy_map(() => {
    _ = output_of("withdraw m 4")
    (older, older_map) = (back_up(), shown_map())
    commands =
      each<List<Text>>(["withdraw m 1"], ["reinstate m 4"], ["withdraw m 2", "reinstate m 2"])
    for command in commands { _ = output_of(command) }
    (newer, newer_map) = (back_up(), shown_map())

    restore(older, each(Restore.all))
    restored = back_up()
    for command in uses_of_the_map { expect run_command(command) == older_than(2, "revision") }
    expect back_up() == restored
    restore(newer, :catalog_alone)
    expect shown_map() == newer_map

    restore(older, :whole_folder)
    for later in 2..=1 + commands.size { remove_file(path_of(later, "revision")) }
    expect shown_map() == older_map
    _ = output_of("reinstate m 4")
  })
}

test "a withdrawal that stopped before its revision file is sealed by the next change"
    with scenarios {
  with_busy_map(() => {
    older = back_up()
    _ = output_of("withdraw m 4")
    remove_file(path_of(1, "revision"))
    expect run_command("withdraw m 4") == failure(1, "survey 4 is already withdrawn")
    restore(older, :catalog_alone)
    expect run_command("read m") == older_than(1, "revision")
  })
}

type History = List<Action> where it.size <= 5

test "whenever a backup was made, restoring it loses nothing and can be undone or kept" (
  earlier: History,
  later: History,
  how: Restore,
) with scenarios {
  set_time_limit(120s)
  with_busy_map(() => {
    for action in earlier { _ = run_command(action.arguments) }
    (older, older_map) = (back_up(), shown_map())
    for action in later { _ = run_command(action.arguments) }
    (newer, newer_map) = (back_up(), shown_map())

    restore(older, how)
    restored = back_up()
    added = newer.keys().filter(path => not older.has(path))
    later_files = ["patch", "revision"].flat_map(ending => {
      ids_in(added, ending).map(id => (id, "{ending}"))
    })

    if later_files.first() is some((id, ending)) {
      for command in uses_of_the_map { expect run_command(command) == older_than(id, ending) }
    }

    expect back_up() == restored
    restore(newer, :catalog_alone)
    expect shown_map() == newer_map

    restore(older, :whole_folder)
    for (id, ending) in later_files { remove_file(path_of(id, ending)) }
    expect shown_map() == older_map
    scattered(20, "0,0,1\n")
  })
}

test "a catalog that was abandoned doesn't destroy a survey that was accepted since"
    with scenarios {
  with_busy_map(() => {
    older = back_up()
    _ = output_of("join m 3 5")
    dense("33,0", 13, "9\n")
    _ = output_of("join m 6 7")
    abandoned = back_up()

    // The map goes back to the backup, so the number 6 is given out again.
    restore(older, :whole_folder)
    for id in [7, 8] { remove_file(path_of(id)) }
    scattered(20, "0,0,1\n")
    (newest, newest_map) = (back_up(), shown_map())

    restore(abandoned, :catalog_alone)
    expect run_command("consolidate m").exit_code == 3
    restore(newest, :catalog_alone)
    expect shown_map() == newest_map
  })
}

// Makes a change that writes nothing, and expects only the surveys and the listed patches to be
// left.
fn expect_no_leftovers(revisions: Int = 0) {
  before = shown_map()
  expect run_command("join m 1 1").exit_code == 1
  expect shown_map() == before
  surveys = output_of("surveys m").lines().filter_map(row => row.cut(',').0.to_int())
  patches = Set.of(listed_ids() + surveys).map(id => path_of(id))
  revision_files = List.filled_by(revisions, at => path_of(at + 1, "revision"))
  expect files_on_disk().filter(path => path.starts_with("m/patches/"))
    == (patches + revision_files).sorted()
}

test "a backup of whatever a failed change left can't pass a later survey off as a leftover"
    with scenarios {
  set_time_limit(120s)
  with_busy_map(() => {
    action = each(Action.submit_scattered, Action.join)

    // The power is cut by hand. A simulation would also cut it after a later command, and so bring
    // back the leftovers that it removed, as if it had missed them.
    _ = simulate(except: [:power_loss], () => run_command(action.arguments))
    if each(false, true) { power_loss() }
    older = back_up()
    expect_no_leftovers()

    // If the first one was lost, this has the same number and the same bytes.
    id = words_of(output_of(Action.submit_scattered.arguments))[1].trim_suffix(":").to_int()
    (newer, newer_map) = (back_up(), shown_map())
    restore(older, :whole_folder)
    expect run_command("consolidate m") == older_than(id else panic("it prints the number"))
    restore(newer, :catalog_alone)
    expect_no_leftovers()
    expect shown_map() == newer_map
  })
}

test "a withdrawal that failed is either sealed by the next change or leaves no trace"
    with scenarios {
  set_time_limit(120s)
  with_busy_map(() => {
    (older, older_map) = (back_up(), shown_map())
    _ = simulate(except: [:power_loss], () => run_command(Action.withdraw.arguments))
    if each(false, true) { power_loss() }
    took_effect = shown_map() != older_map
    expect_no_leftovers(revisions: Int(took_effect))
    restore(older, :whole_folder)
    expect run_command("surveys m --at 0,0")
      == if took_effect {
        older_than(1, "revision")
      } else {
        CommandResult { stdout: "{history_heading}\n" }
      }
  })
}

test "a change that's under way holds up no read, and a backup made then can't undo it"
    with scenarios {
  set_time_limit(120s)
  with_busy_map(() => {
    action = each(Action.submit_scattered, Action.join, Action.withdraw)
    operation = each(1..=150)
    before = shown_map()
    (outcome, meanwhile) = sim.pause_at_file_operation(
      operation,
      1m,
      () => run_command(action.arguments),
      _ => {
        // Once it has been sealed, a change keeps reads out while it removes patch 3.
        may_be_sweeping =
          (action is :join and patch_files().has(6)) or files_on_disk().has(path_of(1, "revision"))
        (back_up(), if may_be_sweeping { [] } else { shown_map() })
      },
    )

    if operation == 150 { expect meanwhile is none }  // So no operation was left out.
    (older, seen) = meanwhile else return
    (newer, after) = (back_up(), shown_map())
    expect outcome.exit_code == 0 and (seen.is_empty() or seen == before or seen == after)

    power_loss()
    restore(older, :whole_folder)
    if older.get("m/catalog") != newer.get("m/catalog") {
      expect run_command("consolidate m")
        == if action is :withdraw { older_than(1, "revision") } else { older_than(6) }
      restore(newer, :catalog_alone)
    }

    expect_no_leftovers(revisions: Int(action is :withdraw))
    expect shown_map() == after
  })
}

// The first version wrote a patch under its own name before it saved the catalog.
test "a patch that the first version left unlisted is kept, and reported" with scenarios {
  with_busy_map(() => {
    for name in ["999999.patch", "1000000.patch", "000006.draft", Leftover.half_written.name] {
      write_file("m/patches/{name}", "left")
    }

    before = back_up()
    for command in uses_of_the_map { expect run_command(command) == older_than(999_999) }
    expect back_up() == before
  })
}
