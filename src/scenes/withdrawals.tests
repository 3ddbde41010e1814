// What `withdraw` and `reinstate` do, and what they refuse.
import server/scenarios { run_command }
import /src/main { with_map, with_map_of }
import ./helpers/commands {
  dense, failure, history_heading, listed_ids, output_of, survey_heading, words_of,
}
import ./helpers/disk { Harm, back_up, harm, patch_files }
import ./helpers/maps { with_deep_joins }

test "a survey that was joined can be found and withdrawn" with scenarios {
  with_map_of(10, () => {
    _ = output_of("submit-dense m - --at 0,0 --date 2026-04-02", "10 20.5\n30 40\n")
    _ = output_of("submit-dense m - --at 1,0 --date 2026-06-15", "90 91\n92 0\n")
    expect output_of("consolidate m")
      == "joined 1, 2 into patch 3: 6 cells in 0,0 to 2,1, 0 empty\n"
    expect output_of("surveys m --at 1,0").lines()
      == [history_heading, "2,2026-06-15,90,3", "1,2026-04-02,20.5,3"]
    expect output_of("withdraw m 2 2") == "withdrew survey 2\ntook apart patch 3\n"
    expect output_of("read m --format csv").lines() == [
      "x,y,cover,date",
      "0,0,10,2026-04-02",
      "1,0,20.5,2026-04-02",
      "0,1,30,2026-04-02",
      "1,1,40,2026-04-02",
    ]
    expect output_of("surveys m").lines()
      == [survey_heading, "2,2026-06-15,1,0,2,1,4,withdrawn", "1,2026-04-02,0,0,1,1,4,1"]
  })
}

test "a withdrawal takes apart just the patches that hold its surveys" with scenarios {
  (numbers, lines, listed) = each(
    ("9", "withdrew survey 9\n", "[5, 8]"),
    ("1", "withdrew survey 1\ntook apart patch 5\n", "[2, 4, 8, 9]"),
    (
      "7 4 6",
      "withdrew survey 4\nwithdrew survey 6\nwithdrew survey 7\ntook apart patch 5\ntook apart patch 8\n",
      "[1, 2, 9]",
    ),
  )

  with_deep_joins(() => {
    expect output_of("withdraw m {numbers}") == lines
    expect "{listed_ids()}" == listed
    expect patch_files() == Set.of([1, 2, 4, 6, 7, 9] + listed_ids()).keys().sorted()
    expect output_of("submit-scattered m - --date 2020-06-01", "0,0,1").starts_with("patch 10:")
  })
}

test "a withdrawal that's refused names the lowest wrong number, and changes nothing"
    with scenarios {
  (numbers, message) = each(
    ("10 1 5", "there's no survey 5"),
    ("10 9 1", "survey 9 is already withdrawn"),
    ("9 3", "there's no survey 3"),
    ("1 0", "there's no survey 0"),
  )

  with_deep_joins(() => {
    _ = output_of("withdraw m 9")
    before = back_up()
    expect run_command("withdraw m {numbers}") == failure(1, message)
    expect run_command("withdraw m").exit_code == 2
    expect back_up() == before
  })
}

test "a reinstated survey has its old place, whatever was submitted and joined since"
    with scenarios {
  with_map(() => {
    dense("0,0", 1, "1 1 1\n")
    dense("1,0", 1, "2 2\n")
    dense("3,0", 2, "3\n")
    _ = output_of("withdraw m 2 3")
    dense("2,0", 1, "4\n")
    expect output_of("consolidate m")
      == "joined 1, 4 into patch 5: 3 cells in 0,0 to 2,0, 0 empty\n"
    expect output_of("reinstate m 3 2 3") == "reinstated survey 2\nreinstated survey 3\n"
    expect words_of(output_of("read m --to 3,0"))
      == ["1@2020-06-01", "2@2020-06-01", "4@2020-06-01", "3@2020-06-02"]
    expect listed_ids() == [2, 3, 5]
    expect output_of("consolidate m").contains("into patch 6")
  })
}

test "a reinstatement that's refused or meets damage changes nothing" with scenarios {
  with_deep_joins(() => {
    _ = output_of("withdraw m 2 9")
    how = each(Harm.all)
    harm(2, how)
    before = back_up()
    expect run_command("reinstate m 9 8 6") == failure(1, "survey 6 isn't withdrawn")
    expect run_command("reinstate m 10 8 2") == failure(1, "there's no survey 8")
    expect run_command("reinstate m").exit_code == 2
    expect run_command("reinstate m 9 2") == how.failure(2)
    expect back_up() == before
  })
}
