// What a read shows, and which files it needs.
import server/scenarios { CommandResult, run_command, write_file }
import /src/main { with_map, with_map_of }
import ./helpers/commands { dense, failure, output_of, scattered }
import ./helpers/disk { contents_of, harm, path_of }

test "a read shows the newest cover and its date, and tells zero from unsurveyed" with scenarios {
  with_map(() => {
    dense("31,31", 10, "0 12.5\n99.99 .\n")
    scattered(20, "32,31,100\n")
    dense("31,32", 1, "7 8\n")
    expect output_of("read m --from 30,30 --to 33,33").lines() == [
      "                .                .                .                .",
      "                .     0@2020-06-10   100@2020-06-20                .",
      "                . 99.99@2020-06-10     8@2020-06-01                .",
      "                .                .                .                .",
    ]
    expect output_of("read m --format csv").lines() == [
      "x,y,cover,date",
      "31,31,0,2020-06-10",
      "32,31,100,2020-06-20",
      "31,32,99.99,2020-06-10",
      "32,32,8,2020-06-01",
    ]
  })
}

test "a read has to name an area of the map" with scenarios {
  with_map(() => {
    expect run_command("read m --to 100,5") == failure(1, "the map only goes from 0,0 to 99,99")
    expect run_command("read m --from 5,5 --to 4,5")
      == failure(1, "--from is below or to the right of --to")
    expect run_command("read m --from 5").exit_code == 2
  })
}

test "a buried tile is never opened, so damage to it doesn't reach a read" with scenarios {
  with_map(() => {
    dense("0,0", 1, "1 1 1\n")
    dense("0,0", 2, "2\n")
    scattered(3, "1,0,3\n")
    harm(1, :first_tile_damaged)
    expect run_command("read m --to 1,0 --stats") == CommandResult {
      stdout: "     2@2020-06-02     3@2020-06-03\n",
      stderr: "tiles opened: 2, buried and skipped: 1\n",
    }

    expect run_command("read m --to 2,0") == failure(3, "000001.patch is damaged")
  })
}

test "a patch's file that's swapped for another gives an error, and no value" with scenarios {
  with_map(() => {
    dense("0,0", 1, "1\n")
    dense("1,0", 1, "2\n")
    write_file(path_of(1), contents_of(path_of(2)))
    command = each("read m --to 1,0", "join m 1 2", "consolidate m")
    expect run_command(command) == failure(3, "000001.patch is damaged")
  })
}

test "a patch's file that's missing gives an error, and isn't taken for unsurveyed land"
    with scenarios {
  with_map(() => {
    dense("0,0", 1, "1\n")
    write_file("n/patches/notes", "")
    write_file("n/catalog", contents_of("m/catalog"))
    outcome = run_command("read n --to 0,0")
    expect (outcome.exit_code, outcome.stdout) == (3, "")
    expect outcome.stderr.contains("000001.patch")
  })
}

test "one scattered survey may have cells in every corner of the largest map" with scenarios {
  with_map_of(1_000_000_000, () => {
    scattered(1, "0,999999999,4\n0,32,3\n999999999,999999999,5\n999999999,0,2\n0,0,1\n")
    expect output_of("read m --format csv").lines() == [
      "x,y,cover,date",
      "0,0,1,2020-06-01",
      "999999999,0,2,2020-06-01",
      "0,32,3,2020-06-01",
      "0,999999999,4,2020-06-01",
      "999999999,999999999,5,2020-06-01",
    ]
  })
}
