import ./fixtures { profile_of, trace_of }
import ./trace { nanos_per_tick }

test "an interval's cost is shared by the bytes that it read and the buffer behind them" {
  profile = profile_of(trace_of([(0, 4), (5, 7)]), 2, 8)
  expect profile.costs.map(cost => cost / nanos_per_tick) == [0, 0, 1, 1, 1, 1, 1, 0]
  expect profile.memory == [none, none, 5120, 5120, 5120, 5120, 5120, none]
}

test "clock time and growth are shared as ticks are, and resident memory is the same under each" {
  trace = trace_of([(0, 4), (5, 7)])
  (measure, share) = each((Measure.clock, 10_000_000), (Measure.memory, 1024))
  profile = profile_of(trace, 2, 8, measure)
  expect profile.costs == [0, 0, share, share, share, share, share, 0]
  expect profile.memory == profile_of(trace, 2, 8).memory
}

test "a huge input gets larger bins, and the last one ends with the file" {
  size = (1 << 40) + 5
  profile = profile_of(trace_of([(0, 0), (3, size)]), 4096, size)
  all = Bins { from: 0, to: profile.costs.size }
  expect profile.costs.size <= max_bins
  expect profile.bytes_of(all) == Range { from: 0, to: size }
  expect profile.cost_in(all) == 3 * nanos_per_tick
}

test "shares differ by at most a nanosecond" (count_less_one: u8, amount: u32) {
  var costs = List.filled(Int(count_less_one) + 1, Cost(0))
  spread(edit costs, Bins { from: 0, to: costs.size }, Int(amount))
  expect costs.all(share => 0 <= share - Int(amount) / costs.size <= 1)
}

expect profile_of(trace_of([(0, 0), (3, 0)]), 4096, 0).costs.is_empty()
