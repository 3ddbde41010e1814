// These tests run the real main on a simulated machine.
import server/scenarios { CommandResult, read_file_bytes, run_command, write_file }

// Runs a test's commands beside an empty map, in the folder m.
fn with_map(scene: fn()) {
  scenarios.run(main, autostart: false, () => {
    expect run_command("init m --width 100 --height 100") == CommandResult {}
    scene()
  })
}

fn failure(exit_code: Int, message: Str) -> CommandResult {
  CommandResult { exit_code, stderr: "fuelmap: {message}\n" }
}

test "a map starts empty, and isn't started twice" with scenarios {
  with_map(() => {
    expect run_command("init m --width 5 --height 5")
      == failure(1, "that folder already holds a map")
    expect run_command("patches m") == CommandResult { stdout: "100 x 100 cells, 0 patches\n" }
    expect run_command("patches other") == failure(1, "there's no map in that folder")
    expect run_command("init other --width 0 --height 5").exit_code == 2
  })
}

test "a new map isn't started over the patches of a lost catalog" with scenarios {
  with_map(() => {
    write_file("lost/patches/000001.patch", "a survey")
    expect run_command("init lost --width 5 --height 5")
      == failure(1, "that folder already holds a map")
  })
}

test "a damaged catalog is reported" with scenarios {
  with_map(() => {
    saved = read_file_bytes("m/catalog") else panic("init saves a catalog")
    write_file("m/catalog", saved[..saved.size - 1])
    expect run_command("patches m") == failure(3, "the catalog is damaged")
  })
}
