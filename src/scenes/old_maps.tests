// Maps that earlier versions wrote, whose joins kept no files of their surveys.
import server/scenarios { CommandResult, remove_file, run_command, write_file }
import /src/catalog { Catalog }
import /src/layers { PatchId }
import /src/main { with_map, with_map_of }
import /src/model { Day, Place }
import /src/samples { june }
import ./helpers/commands {
  counts, dense, failure, history_heading, listed_ids, output_of, read_as_of, survey_heading,
  words_of,
}
import ./helpers/disk { Harm, contents_of, harm, patch_files, path_of }
import ./helpers/old_files { dropped_values, first_version, mistyped_year, write_map }
import ./helpers/trial { Corners, Dots, Step, Trial }

fn past_is_gone(id: Int) -> CommandResult {
  failure(1, "patch {id} was joined by an earlier version, and may have lost values from that day")
}

// The other tests would miss a change that's made to both the writer and the reader.
test "a map that the first version wrote can still be read and joined" with scenarios {
  with_map(() => {
    write_map(first_version)
    cells = """
      x,y,cover,date
      31,0,0,2020-06-01
      32,0,99.99,2020-06-03
      32,1,100,2020-06-01
      33,2,7,2020-06-03

      """
      + List.filled_by(66, at => "{64 + at % 11 * 2},{40 + at / 11},{at},2020-06-02\n").join("")
    expect output_of("read m --format csv") == cells
    expect output_of("join m 3 4 --max-padding 100")
      == "joined 3, 4 into patch 5: 70 cells in 31,0 to 84,45, 2,414 empty\n"
    expect output_of("read m --format csv") == cells
  })
}

test "surveys that the first version joined aren't listed, and its others are" with scenarios {
  with_map(() => {
    write_map(first_version)
    expect output_of("surveys m").lines() == [survey_heading, "4,2020-06-02,64,40,84,45,66,4"]
    _ = output_of("join m 3 4 --max-padding 100")
    expect output_of("surveys m").lines() == [survey_heading, "4,2020-06-02,64,40,84,45,66,5"]
  })
}

test "--at gives the value that the first version's join kept, even once that's buried"
    with scenarios {
  with_map(() => {
    write_map(first_version)
    expect output_of("surveys m --at 32,0").lines() == [history_heading, "2,2020-06-03,99.99,3"]
    dense("32,0", 4, "5\n")
    _ = output_of("join m 3 5 --max-padding 100")
    expect output_of("surveys m --at 32,0").lines()
      == [history_heading, "5,2020-06-04,5,6", "2,2020-06-03,99.99,6"]
  })
}

test "the first version's join can't be taken apart, and comes back whole" with scenarios {
  with_map(() => {
    write_map(first_version)
    before = output_of("read m --to 40,5")
    _ = output_of("join m 3 4 --max-padding 100")
    dense("32,0", 4, "5\n")
    _ = output_of("join m 5 6 --max-padding 100")
    for id in 1..=3 {
      expect run_command("withdraw m {id}") == failure(1, "there's no survey {id}")
    }

    expect output_of("withdraw m 6") == "withdrew survey 6\ntook apart patch 7\n"
    expect output_of("withdraw m 4") == "withdrew survey 4\n"
    expect listed_ids() == [3]
    expect output_of("read m --to 40,5") == before
  })
}

// Patch 3 has a tile with a cell from June 1, and a tile with that day's and June 3's.
test "the first version's join is only read as of a day in the cells that have nothing later"
    with scenarios {
  with_map(() => {
    write_map(first_version)
    if each(false, true) { _ = output_of("join m 3 4 --max-padding 100") }

    expect read_as_of(2, "--from 31,0 --to 31,1") == ("0@2020-06-01 .", counts(1, 0))
    expect read_as_of(2, "--from 32,1 --to 33,1") == ("100@2020-06-01 .", counts(1, 0))
    expect read_as_of(2, "--from 33,0 --to 33,1") == (". .", counts(0, 0))
    expect read_as_of(3, "--from 32,0 --to 33,0") == ("99.99@2020-06-03 .", counts(1, 0))
    for area in ["--from 31,0 --to 32,1", "--from 32,0 --to 33,0", "--from 33,2 --to 33,2"] {
      expect run_command("read m {area} --as-of 2020-06-02") == past_is_gone(3)
    }

    // A late report shows over its earlier value, but can't stand in for one that may be gone.
    dense("32,0", 2, "5\n6\n")
    expect read_as_of(2, "--from 32,1 --to 32,1") == ("6@2020-06-02", counts(1, 1))
    expect run_command("read m --from 32,0 --to 32,1 --as-of 2020-06-02") == past_is_gone(3)
  })
}

test "a read as of a day is refused where an old join may have dropped its value" with scenarios {
  with_map(() => {
    write_map(dropped_values)
    if each(false, true) { _ = output_of("join m 1 4") }

    for options in ["", "--format csv --stats", "--from 1,0"] {
      expect run_command("read m --as-of 2026-07-01 {options}") == past_is_gone(4)
    }

    expect output_of("read m --as-of 2026-07-01 --from 2,0") == "    10@2024-05-01\n"
    expect words_of(output_of("read m --as-of 2026-08-01"))
      == ["5@2026-08-01", "5@2026-08-01", "10@2024-05-01"]
  })
}

test "a read as of a day doesn't pass over an old join that it can't check" with scenarios {
  with_map(() => {
    write_map(dropped_values)
    how = each(Harm.lost, Harm.emptied)
    harm(4, how)
    expect run_command("read m --as-of 2026-07-01") == how.failure(4)
    expect output_of("read m --as-of 2026-07-01 --from 2,0") == "    10@2024-05-01\n"
  })
}

// Leaves the map as the version before `withdraw` would have, with just the listed patches.
fn forget_joined_surveys() {
  current = catalog.decode(contents_of("m/catalog")) else panic("it was just saved")
  var earlier = Catalog(current.width, current.height)
  while earlier.next_id < current.next_id { _ = earlier.new_id() }
  for listed in current.patches { earlier.add(listed) }
  write_file("m/catalog", earlier.encode())
  for id in patch_files() {
    if not earlier.keeps(PatchId(id)) { remove_file(path_of(id)) }
  }
}

// The model keeps the values that the old joins drop, so it knows what each day's map really was.
test "after old joins, a read as of a day is right, or is refused for the lowest that's later" (
  pairs: [((Day, Corners, Dots), Day, (Place, Place)); 2],
  later: List<Step>,
  views: [Corners; 3],
) with scenarios {
  set_time_limit(120s)
  with_map_of(1_000_000_000, () => {
    var trial = Trial { region: :near }
    for ((day, corners, dots), other_day, place) in pairs {
      first = u8(trial.model.patches.size)
      trial.apply(:dense(day, corners, dots))
      trial.apply(:scattered(other_day, place, [(corners.x.0, corners.y.0)]))
      trial.apply(:join(first, first, [], 100))
    }

    forget_joined_surveys()
    old_joins = trial.model.patches.filter((id, _) => not trial.model.surveys.has(id))

    // The model would take an old join apart, so nothing is withdrawn.
    for step in later {
      if step is not :withdraw(_, _) { trial.apply(step) }
    }

    for area in views.map(view => view.area(:near)) {
      for day in 1..=4 {
        too_late = old_joins.filter((_, joined) => {
          joined.samples.any(sample => sample.day > day and area.has(sample))
        })

        corners = "--from {area.left},{area.top} --to {area.right},{area.bottom}"
        expect run_command("read m {corners} --as-of {june(day)} --format csv")
          == match too_late.keys().min() {
            some(id) => past_is_gone(id)
            none => CommandResult { stdout: trial.model.as_of(day).csv(area) }
          }
      }
    }
  })
}

test "a patch that was stored with a date before 1900 can still be read and joined" with scenarios {
  with_map(() => {
    write_map(mistyped_year)
    dense("1,0", 1, "7\n")
    expect output_of("read m --to 1,0") == "     5@0026-01-01     7@2020-06-01\n"
    expect output_of("join m 1 2") == "joined 1, 2 into patch 3: 2 cells in 0,0 to 1,0, 0 empty\n"
    expect words_of(output_of("read m --to 1,0 --as-of 1899-12-31"))
      == ["5@0026-01-01", "6@0026-01-01"]
    expect output_of("read m --to 1,0") == "     5@0026-01-01     7@2020-06-01\n"
  })
}
