// What `surveys` lists, for the whole map and for one cell.
import server/scenarios { run_command }
import /src/main { with_map }
import ./helpers/commands {
  dense, failure, history_heading, output_of, scattered, square_of, survey_heading,
}
import ./helpers/disk { harm }

test "surveys are listed as they were submitted, with the patch that holds each" with scenarios {
  with_map(() => {
    expect output_of("surveys m") == "{survey_heading}\n"
    dense("0,0", 2, square_of(40))
    dense("5,5", 1, ". 7\n")
    _ = output_of("join m 1 2")
    scattered(2, "9,3,1\n2,8,1\n")
    _ = output_of("join m 3 4")
    dense("99,99", 1, "0\n")
    expect output_of("surveys m").lines() == [
      survey_heading,
      "4,2020-06-02,2,3,9,8,2,5",
      "1,2020-06-02,0,0,39,39,1600,5",
      "6,2020-06-01,99,99,99,99,1,6",
      "2,2020-06-01,5,5,6,5,1,5",
    ]
  })
}

test "a cell's surveys are found even where a join buried them, and a dot is none" with scenarios {
  with_map(() => {
    dense("31,0", 2, "1 20.5\n")
    dense("31,0", 3, "2 .\n")
    scattered(2, "32,0,0\n")
    _ = output_of("join m 1 2 3")
    dense("32,0", 1, "9\n")
    expect output_of("surveys m --at 32,0").lines()
      == [history_heading, "3,2020-06-02,0,4", "1,2020-06-02,20.5,4", "5,2020-06-01,9,5"]
    expect output_of("surveys m --at 99,99") == "{history_heading}\n"

    harm(1, :first_tile_damaged)
    expect run_command("surveys m --at 31,0") == failure(3, "000001.patch is damaged")
  })
}

test "--at has to be a cell of the map" with scenarios {
  with_map(() => {
    for cell in ["100,0", "0,100", "-1,0", "0,1000000000"] {
      expect run_command("surveys m --at {cell}")
        == failure(1, "the map only goes from 0,0 to 99,99")
    }

    expect run_command("surveys m --at 5").exit_code == 2
  })
}
