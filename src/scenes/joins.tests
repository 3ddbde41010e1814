// What `join` and `consolidate` do, and what they refuse.
import server/scenarios { CommandResult, read_file_bytes, run_command }
import /src/main { with_map }
import ./helpers/commands { dense, failure, output_of }
import ./helpers/disk { harm, patch_files }
import ./helpers/maps { with_busy_map }

test "a join keeps each cell's date, and its padding hides nothing" with scenarios {
  with_map(() => {
    dense("2,0", 1, "9\n")
    dense("0,0", 10, "1 0\n")
    dense("4,0", 20, "2\n")
    before = output_of("read m --to 5,0")
    expect output_of("join m 2 3 --max-padding 40 --dry-run")
      == "would join 2, 3: 3 cells in 0,0 to 4,0, 2 empty\n"
    expect output_of("join m 2 3 --max-padding 40")
      == "joined 2, 3 into patch 4: 3 cells in 0,0 to 4,0, 2 empty\n"
    expect output_of("read m --to 5,0") == before
    expect output_of("patches m").contains("2020-06-10 to 2020-06-20")
  })
}

test "however often surveys are joined, one copy of each is kept beside the listed patches"
    with scenarios {
  with_map(() => {
    dense("0,0", 1, "1\n")
    for day in 2..=4 {
      dense("0,0", day, "2\n")
      _ = output_of("consolidate m")
    }

    // Patches 3 and 5 were the earlier joins.
    expect patch_files() == [1, 2, 4, 6, 7]
  })
}

test "a dry run leaves the map's files as they were" with scenarios {
  with_busy_map(() => {
    before = read_file_bytes("m/catalog")
    expect output_of("{each("join m 3 5", "consolidate m")} --dry-run")
      == "would join 3, 5: 3 cells in 31,0 to 33,0, 0 empty\n"
    expect read_file_bytes("m/catalog") == before
    expect patch_files() == [1, 2, 3, 4, 5]
  })
}

test "a late report lands between the surveys of a joined patch" with scenarios {
  with_map(() => {
    dense("0,0", 10, "1\n")
    dense("1,0", 20, "3\n")
    _ = output_of("join m 1 2")
    dense("0,0", 15, "2 2\n")
    expect output_of("read m --to 1,0") == "     2@2020-06-15     3@2020-06-20\n"
  })
}

test "a join that's refused says why, and changes nothing" with scenarios {
  (arguments, message) = each(
    ("1 3", "the joined patch would cover a newer value in patch 2"),
    ("2 3", "1 of the joined patch's 3 cells would be empty, which is over 25%"),
    ("1 9", "there's no patch 9"),
    ("1 1", "it takes two different patches to make a join"),
  )

  with_map(() => {
    dense("0,0", 1, "1 1\n")
    dense("0,0", 2, "2\n")
    dense("2,0", 3, "3\n")
    before = output_of("patches m")
    expect run_command("join m {arguments}") == failure(1, message)
    expect output_of("patches m") == before
  })
}

test "a damaged patch isn't joined, and its partner is kept" with scenarios {
  with_map(() => {
    dense("0,0", 1, "1\n")
    dense("1,0", 2, "2\n")
    harm(1, :first_tile_damaged)
    expect run_command("join m 1 2") == failure(3, "000001.patch is damaged")
    expect output_of("read m --from 1,0 --to 1,0") == "     2@2020-06-02\n"
  })
}

test "a join doesn't open a tile that it buries" with scenarios {
  with_map(() => {
    dense("0,0", 1, "1\n")
    dense("0,0", 2, "2 3\n")
    harm(1, :first_tile_damaged)
    _ = output_of("join m 1 2")
    expect output_of("read m --to 1,0") == "     2@2020-06-02     3@2020-06-02\n"
  })
}

test "consolidation takes fewer reads to show the same map" with scenarios {
  with_map(() => {
    dense("0,0", 1, "1 1\n")
    dense("90,90", 2, "2\n")
    dense("0,1", 3, "3 3\n")
    before = run_command("read m --format csv --stats")
    expect before.stderr == "tiles opened: 3, buried and skipped: 0\n"
    expect output_of("consolidate m --dry-run")
      == "would join 1, 3: 4 cells in 0,0 to 1,1, 0 empty\n"
    expect output_of("consolidate m")
      == "joined 1, 3 into patch 4: 4 cells in 0,0 to 1,1, 0 empty\n"
    expect run_command("read m --format csv --stats")
      == CommandResult { ..before, stderr: "tiles opened: 2, buried and skipped: 0\n" }
    expect output_of("consolidate m") == "no patches are worth joining\n"
  })
}
