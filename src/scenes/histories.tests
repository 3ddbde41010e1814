// Compares the whole program with the plain model, on generated histories.
import server/scenarios
import /src/main { with_map_of }
import /src/model { Day, Region }
import ./helpers/trial { Corners, Dots, Step, Trial }

// Takes each step on both maps, and then compares the area that comes with it, as it is now and as
// of each earlier day in turn.
fn compare_with_model(start: Region, steps: [(Step, Corners)]) {
  with_map_of(1_000_000_000, () => {
    var trial = Trial { region: start }
    for at, (step, view) in steps {
      trial.apply(step)
      trial.expect_same_map(view)
      trial.expect_same_past(view, 1 + at % 3)
    }

    trial.expect_same_everywhere()
  })
}

test "the map matches a plain model, whatever is submitted, joined and withdrawn" (
  start: Region,
  steps: List<(Step, Corners)>,
) with scenarios {
  set_time_limit(120s)
  compare_with_model(start, steps)
}

// Few generated histories get as far as a join of a join, so these start with one.
test "the model agrees on whatever follows a join of a join" (
  days: [Day; 4],
  first: u8,
  later: List<Step>,
) with scenarios {
  set_time_limit(120s)
  view = Corners { x: (:third, :fifth), y: (:third, :fourth) }
  steps: List<Step> = [
    :dense(days[0], view, :speckled),
    :scattered(days[1], (:third, :third), [(:sixth, :fourth)]),
    :join(0, 0, [], 100),
    :dense(days[2], Corners { x: (:second, :fourth), y: (:third, :third) }, :nowhere),
    :scattered(days[3], (:third, :third), []),
    :join(0, 0, [0], 100),
    :withdraw(first, []),
    :consolidate(100, 1024),
  ]

  compare_with_model(:near, (steps + later).map(step => (step, view)))
}

test "the model agrees on each kind of dots, before and after a join of three" with scenarios {
  set_time_limit(120s)

  // The first and the last column each have tiles to themselves.
  survey = Corners { x: (:third, :sixth), y: (:second, :fifth) }
  steps: List<Step> = [
    :dense(1, Corners { x: (:first, :seventh), y: (:third, :fourth) }, :nowhere),
    :dense(3, survey, each(Dots.all)),
    :scattered(2, (:third, :third), [(:sixth, :fourth)]),
    :scattered(4, (:fourth, :fourth), []),
    :join(1, 1, [1], each(0, 100)),
    :consolidate(100, 1024),
  ]

  compare_with_model(:near, steps.map(step => (step, survey)))
}

test "the model agrees on joins that span the largest map" with scenarios {
  set_time_limit(120s)
  survey = Corners { x: (:fifth, :seventh), y: (:sixth, :seventh) }
  surveys: List<Step> = [:dense(2, survey, :left_edge), :scattered(1, (:fifth, :seventh), [])]
  steps = Region.all.flat_map(region => [Step.move_to(region)] + surveys) + [
    :join(1, 2, [3], 0),              // the scattered surveys
    :join(0, 0, [0], each(99, 100)),  // the dense ones
    :consolidate(100, 1024),
  ]

  compare_with_model(:near, steps.map(step => (step, survey)))
}
