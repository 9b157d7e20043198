const ama = 1
const kofi = 2
const yaw = 3

// Takes the witnesses of each leg in turn.
fn coverage_of(legs: List<List<Int>>) -> Coverage {
  var witnesses = List<Witness>()
  for leg, volunteers in legs {
    for volunteer_id in volunteers { witnesses.push(Witness { leg, volunteer_id }) }
  }

  Coverage { leg_count: legs.size, witnesses }
}

fn gaps(legs: List<List<Int>>) -> List<(Int, Int)> {
  coverage_of(legs).unconfirmed_stretches().map(stretch => (Int(stretch.start), Int(stretch.end)))
}

test "a leg takes two different volunteers" {
  coverage = coverage_of([[], [ama], [ama, ama], [ama, ama, kofi]])
  expect [0, 1, 2, 3].map(leg => coverage.is_confirmed(leg)) == [false, false, false, true]
}

test "a trip is credited with the open legs that its rider hasn't reported before" {
  coverage = coverage_of([[], [ama], [kofi], [kofi, yaw], []])
  expect coverage.credits([0, 1, 2, 3], ama) == [0, 2]
}

test "unconfirmed legs that meet are one stretch" {
  expect gaps([[], [ama], [ama, kofi], [ama, yaw], [yaw]]) == [(0, 2), (4, 5)]
  expect gaps([[ama, kofi], [], [], [ama, kofi]]) == [(1, 3)]
  expect gaps([[], []]) == [(0, 2)]
  expect gaps([[ama, kofi]]) == []
}
