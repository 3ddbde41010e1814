// A joined patch may have the last good copy of a survey, so it mustn't go without a word.
import server/scenarios { CommandResult, run_command }
import /src/main { with_map }
import ./helpers/commands {
  dense, history_heading, listed_ids, output_of, pick_from, read_as_of, scattered, spaced, words_of,
}
import ./helpers/disk { Harm, back_up, harm, reset_map, run_alone }
import ./helpers/maps { with_deep_joins }

test "a survey can be withdrawn though its file or its patch is damaged" with scenarios {
  with_deep_joins(() => {
    how = each(Harm.all)
    harmed = each<List<Int>>([2], [5], [2, 5])
    for id in harmed { harm(id, how) }
    expect run_command("withdraw m 2") == CommandResult {
      stdout: "withdrew survey 2\ntook apart patch 5\n",
      stderr: if harmed.has(2) { how.warning(2) } else { "" },
    }

    expect output_of("join m 1 4")
      == "joined 1, 4 into patch 10: 3 cells in 31,0 to 33,0, 0 empty\n"
    expect words_of(output_of("read m --from 31,0 --to 33,0"))
      == ["1@2020-06-01", "1@2020-06-01", "4@2020-06-03"]
    expect output_of("surveys m --at 32,0").lines() == [history_heading, "1,2020-06-01,1,10"]
  })
}

test "a patch isn't taken apart while a survey that would come back is damaged" with scenarios {
  with_deep_joins(() => {
    how = each(Harm.all)
    for id in [2, 1] {
      harm(id, how)
      before = back_up()
      expect run_command("withdraw m 4 9") == how.failure(id)
      expect back_up() == before
    }

    outcome = run_command("withdraw m 1 2 4")
    expect (outcome.exit_code, outcome.stderr) == (0, how.warning(1) + how.warning(2))
  })
}

test "a withdrawal warns of a damaged survey that was never joined, and only once" with scenarios {
  with_deep_joins(() => {
    how = each(Harm.all)
    harm(9, how)
    expect run_command("withdraw m 9")
      == CommandResult { stdout: "withdrew survey 9\n", stderr: how.warning(9) }
    _ = output_of("withdraw m 6")
    _ = output_of("reinstate m 6")
  })
}

test "a survey's last good copy isn't removed without a word" with scenarios {
  with_map(() => {
    scattered(1, "0,0,10\n")
    dense("1,0", 2, "20\n")
    _ = output_of("join m 1 2")
    dense("0,0", 30, "30\n")
    how = each(Harm.all)
    harm(1, how)
    before = back_up()
    expect run_command(each("consolidate m", "join m 3 4")) == how.failure(1)
    expect back_up() == before
    expect read_as_of(15, "--to 0,0").0 == "10@2020-06-01"
    expect run_command("withdraw m 1")
      == CommandResult { stdout: "withdrew survey 1\ntook apart patch 3\n", stderr: how.warning(1) }
  })
}

// Each of `with_deep_joins`'s joined surveys, with the patch that holds it.
const joined_surveys: List<(Int, Int)> = [(1, 5), (2, 5), (4, 5), (6, 8), (7, 8)]

test "a joined file only goes if each survey inside has a good file, or is withdrawn with a warning" (
  harms: [Harm?; 5],
  first: u8,
  second: u8,
  more: List<u8>,
) with scenarios {
  set_time_limit(120s)
  with_deep_joins(() => {
    dense("1,50", 7, "1\n")
    members = pick_from(listed_ids(), [first, second])
    named = pick_from([1, 2, 4, 6, 7, 9], [first] + more)
    (command, withdrawn) = each<(Text, List<Int>)>(
      ("join m {spaced(members)} --max-padding 100", []),
      ("consolidate m", []),
      ("withdraw m {spaced(named)}", named),
    )

    whole = back_up()
    (unharmed, _) = run_alone(command, whole)
    still_listed = listed_ids()
    reset_map(whole)

    var warnings = "", refusal: CommandResult? = none
    for at, (survey, holder) in joined_surveys {
      how = harms[at] else continue
      harm(survey, how)
      if withdrawn.has(survey) {
        warnings.add(how.warning(survey))
      } else if not still_listed.has(holder) {
        refusal = refusal else how.failure(survey)
      }
    }

    before = back_up()
    outcome = run_command(command)
    if refusal is some(expected) {
      expect outcome == expected and back_up() == before
    } else {
      expect outcome == CommandResult { ..unharmed, stderr: unharmed.stderr + warnings }
    }
  })
}
