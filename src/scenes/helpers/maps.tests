// Maps that several subjects start from, and commands to try on them.
import server/scenarios { write_file }
import /src/main { with_map }
import ./commands { dense, output_of, scattered }

// Patch 5 holds surveys 1, 2 and 4, of which 1 is buried and two joins deep. Patch 8 holds 6 and 7,
// and survey 9 hasn't been joined.
pub fn with_deep_joins(scene: fn()) {
  with_map(() => {
    dense("31,0", 1, "1 1\n")
    dense("31,0", 2, "2 2\n")
    _ = output_of("join m 1 2")
    dense("33,0", 3, "4\n")
    _ = output_of("join m 3 4")
    scattered(4, "0,50,6\n")
    scattered(5, "1,50,7\n")
    _ = output_of("join m 6 7")
    dense("90,90", 6, "9\n")
    scene()
  })
}

// A map with two patches that are worth joining and one that isn't, and two surveys to submit.
// Patch 3 is a join already, so joining it to patch 5 removes a file.
pub fn with_busy_map(scene: fn()) {
  with_map(() => {
    dense("31,0", 9, "1 6\n")
    dense("32,0", 10, "2\n")
    _ = output_of("join m 1 2")
    dense("90,90", 11, "3\n")
    dense("32,0", 12, "4 0\n")
    write_file("rows", "5 6\n")
    write_file("cells", "31,0,7\n50,50,8\n")
    scene()
  })
}

pub table Action   | arguments: Str {
  submit_dense     | "submit-dense m rows --date 2020-06-11 --at 31,0"
  submit_scattered | "submit-scattered m cells --date 2020-06-11"
  consolidate      | "consolidate m"
  join             | "join m 3 5"
  withdraw         | "withdraw m 1 4"
  reinstate        | "reinstate m 4"
  read             | "read m --format csv"
}

// Gives the action something to do on the busy map.
pub fn Action.prepare(self) {
  if self is :reinstate { _ = output_of("withdraw m 4") }
}

pub const uses_of_the_map: List<Text> = Action.all.map(action => "{action.arguments}") + [
  "read m --as-of 2020-06-09",
  "patches m",
  "surveys m",
  "surveys m --at 31,0",
  "join m 1 9",
  "join m 3 5 --dry-run",
  "consolidate m --dry-run",
]

// What may be in the folder once patches 1 and 2 have been joined into 5, and that with 6 into 7.
pub table Leftover          | name: Str {
  kept_for_a_read           | "000005.patch"
  first_of_a_killed_change  | "000008.draft"
  second_of_a_killed_change | "000009.draft"
  half_written              | ".000009.patch.757787a1dae1a754.saving~"
  half_written_draft        | ".000009.draft.757787a1dae1a754.saving~"
  sealed_since_a_backup     | "000007.draft"
  joined_since_a_backup     | "000001.draft"
  removed_since_a_backup    | "000005.draft"
}
