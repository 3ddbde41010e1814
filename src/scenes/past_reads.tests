// Reads as of a day. Those that meet an old join are in old_maps.tests.
import server/scenarios { run_command }
import /src/main { with_map, with_map_of }
import ./helpers/commands { counts, dense, output_of, read_as_of, words_of }
import ./helpers/disk { Harm, back_up, harm }
import ./helpers/maps { with_deep_joins }

test "a read as of a day goes by the day of the survey, and not of its report" with scenarios {
  with_map_of(10, () => {
    _ = output_of("submit-dense m - --at 0,0 --date 2026-04-02", "10 20.5\n30 0\n")
    _ = output_of("submit-scattered m - --date 2026-06-15", "1,0,90\n2,0,75\n")
    _ = output_of("submit-scattered m - --date 2026-05-10", "0,1,35\n1,0,5\n")
    if each(false, true) { _ = output_of("join m 1 2 3") }

    before = back_up()
    expect output_of("read m --as-of 2026-05-10 --format csv").lines() == [
      "x,y,cover,date",
      "0,0,10,2026-04-02",
      "1,0,5,2026-05-10",
      "0,1,35,2026-05-10",
      "1,1,0,2026-04-02",
    ]
    expect output_of("read m --from 1,0 --to 2,1 --as-of 2026-05-09")
      == "  20.5@2026-04-02                .\n     0@2026-04-02                .\n"
    for early in ["2026-04-01", "1899-12-31", "0001-01-01"] {
      expect output_of("read m --as-of {early} --format csv") == "x,y,cover,date\n"
      expect words_of(output_of("read m --as-of {early}")) == List.filled(100, ".")
    }

    for late in ["2026-06-15", "9999-12-31"] {
      expect run_command("read m --as-of {late} --stats") == run_command("read m --stats")
    }

    expect back_up() == before
  })
}

test "--as-of has to be a date" with scenarios {
  with_map(() => {
    day = each("2026-02-30", "2026-6-1", "2026-06", "20260601", "2026-06-01T00:00:00Z", "today")
    outcome = run_command("read m --as-of {day}")
    expect (outcome.exit_code, outcome.stdout) == (2, "")
    expect outcome.stderr.contains("date")
    expect run_command("submit-scattered m - --date {day}", "0,0,1").exit_code == 2
  })
}

// Patch 5 has kept nothing of survey 1, not even its date.
test "a read as of a day finds a survey that's buried two joins deep" with scenarios {
  with_deep_joins(() => {
    area = "--from 32,0 --to 33,0"
    expect read_as_of(1, area) == ("1@2020-06-01 .", counts(1, 0))
    expect read_as_of(2, area) == ("2@2020-06-02 .", counts(1, 1))
    expect read_as_of(3, area) == ("2@2020-06-02 4@2020-06-03", counts(1, 0))
  })
}

test "a withdrawn survey is in no day's map, until it's reinstated" with scenarios {
  with_map(() => {
    for (day, cover) in [(1, 1), (1, 2), (3, 3)] { dense("0,0", day, "{cover}\n") }
    _ = output_of("consolidate m")
    expect read_as_of(2, "--to 0,0") == ("2@2020-06-01", counts(1, 1))
    _ = output_of("withdraw m 2")
    expect read_as_of(2, "--to 0,0") == ("1@2020-06-01", counts(1, 0))
    _ = output_of("reinstate m 2")
    expect read_as_of(2, "--to 0,0") == ("2@2020-06-01", counts(1, 1))
  })
}

test "damage only stops a read as of a day if it needs that file" with scenarios {
  with_deep_joins(() => {
    // The cell is in the second tile of survey 2.
    area = "--from 32,0 --to 32,0"
    how = each(Harm.lost, Harm.emptied, Harm.damaged_further_on)
    harm(2, how)
    expect read_as_of(1, area).0 == "1@2020-06-01"
    expect run_command("read m {area} --as-of 2020-06-02") == how.failure(2)
    expect read_as_of(3, area).0 == "2@2020-06-02"
  })
}
