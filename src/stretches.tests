// Under these criteria a bin of 15 stands out alone, and one of 10 or less is quiet.
const criteria = Criteria { threshold: 10, minimum: 5, max_dip: 2 }

// The stretches, if a buffer is two bins.
fn found_in(costs: [Cost]) -> List<(Size, Size)> {
  find(costs, criteria, 2).map(bins => (bins.from, bins.to))
}

test "runs that each stand out are kept apart by a whole quiet buffer, and by no less" {
  expect found_in([15, 10, 10, 15]) == [(0, 1), (3, 4)]
  expect found_in([12, 13, 9, 9, 13, 12]) == [(0, 2), (4, 6)]
  expect found_in([15, 10, 15, 10, 10, 15, 10, 10, 15]) == [(0, 3), (5, 6), (8, 9)]
  expect found_in([15, 10, 15]) == [(0, 3)]
  expect found_in([15, 10, 11, 10, 15]) == [(0, 5)]

  near = [Bins { from: 0, to: 10 }, Bins { from: 1009, to: 1020 }]
  expect join_near(near, 1000) == [Bins { from: 0, to: 1020 }]
}

test "cheaper runs add up across a quiet buffer, with each other or with one that stands out" {
  expect found_in([13, 10, 10, 13, 10, 10, 13]) == [(0, 7)]
  expect found_in([15, 10, 10, 14]) == [(0, 4)]
  expect found_in([14, 10, 10, 15]) == [(0, 4)]
  expect found_in([15, 10, 10, 13, 10, 13]) == [(0, 6)]
}

test "a cheaper run between two that stand out goes with one of them, and is no bridge" {
  expect found_in([15, 10, 10, 12, 10, 10, 15]) == [(0, 4), (6, 7)]
  expect found_in([15, 9, 9, 11, 10, 10, 15]) == [(0, 1), (3, 7)]
  expect found_in([15, 10, 10, 12, 10, 15]) == [(0, 1), (3, 6)]

  // A deep dip ends a run, and the two sides are then joined for being near.
  expect found_in([15, 10, 10, 12, 0, 15]) == [(0, 1), (5, 6)]
  expect found_in([15, 0, 12, 10, 10, 15]) == [(0, 1), (5, 6)]
}

type NearThreshold = Int where 7 <= it <= 16

// Whether a quiet buffer lies between two unbroken runs that each reach the minimum.
fn needs_dividing(costs: [Cost]) -> Bool {
  any at in 0..costs.size - 1 {
    costs[at..at + 2].all(cost => cost <= 10) and [costs[..at], costs[at + 2..]].all(side => {
      side.split_where(cost => cost <= 10).any(run => run.sum() - 10 * run.size >= 5)
    })
  }
}

test "a stretch is divided just if a quiet buffer lies between two runs that stand out" (
  drawn: [NearThreshold; 16],
) {
  costs: List<Cost> = drawn.map(cost => Cost(cost))
  found = find(costs, criteria, 2)
  for whole in joined_runs(costs, criteria, 2, Bins { from: 0, to: costs.size }) {
    expect found.has(whole) == not needs_dividing(costs[whole.from..whole.to])
  }
}
