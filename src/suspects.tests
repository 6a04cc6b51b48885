import ./fixtures { profile_of, trace_of }
import ./trace { Ending, Sample }

const buffer = 1000

// A reader of whole buffers, which spends these ticks on each, and is sampled around every read.
fn reader(costs: [Int]) -> Trace {
  var steps: List<(Int, Size)> = [], ticks = 0
  for index, cost in costs {
    steps.push((ticks, (index + 1) * buffer))
    ticks += cost
    steps.push((ticks, (index + 1) * buffer))
  }

  trace_of(steps)
}

fn ranges(trace: Trace, input_size: Size, factor: Factor = 3.0) -> List<(Size, Size)> {
  found = survey(trace, profile_of(trace, buffer, input_size), buffer, factor)
  found.suspects.map(suspect => (suspect.range.from, suspect.range.to))
}

fn steady(count: Size, cost: Int = 2) -> List<Int> { List.filled(count, cost) }

test "a slow buffer is widened backward by one more" {
  expect ranges(reader(steady(20) + [50] + steady(20)), 41_000) == [(19_000, 21_000)]
}

test "the first and the last buffer can be suspects" {
  expect ranges(reader([50] + steady(20) + [50]), 22_000) == [(0, 1000), (20_000, 22_000)]
}

test "stretches stay apart unless widening would make them overlap" {
  trace = reader(steady(20) + [500, 2, 500] + steady(20))
  expect ranges(trace, 43_000) == [(19_000, 21_000), (21_000, 23_000)]
}

test "the factor says how slow is slow" {
  trace = reader(steady(20, 10) + steady(5, 25) + steady(20, 10))
  expect ranges(trace, 45_000) == []
  expect ranges(trace, 45_000, 2.0) == [(19_000, 25_000)]
}

test "a steady program has no suspects, even if it mostly waits" {
  period = each(1, 3, 10)
  costs = List.filled_by(500, index => if index % period == 0 { 1 } else { 0 })
  expect ranges(reader(costs), 500_000) == []
}

test "a slow stretch stands out even if all the rest passed between two samples" {
  steps: List<(Int, Size)> = List.filled_by(21, index => (index * 10, 100_000 + index * buffer))
  expect ranges(trace_of(steps), 300_000) == [(98_000, 120_000)]
}

test "what a stopped program never read doesn't make the rest look slow" {
  stopped = Trace { ..reader(steady(40)), ending: each(:interrupted, :exited(1), :killed(9)) }
  expect ranges(stopped, 1_000_000) == []
}

test "what an attached program never read doesn't make the rest look slow" {
  killed = Trace { ..reader(steady(40) + [50]), was_attached: true, ending: :gone }
  expect ranges(killed, 1_000_000) == [(39_000, 41_000)]
}

// The same run, after a quick pass over the whole input, as if to count its lines.
fn after_counting(trace: Trace, input_size: Size) -> Trace {
  Trace { ..trace, samples: trace_of([(0, 0), (0, input_size)]).samples + trace.samples }
}

test "what a stopped program only skimmed doesn't make the rest look slow" {
  stopped = Trace { ..reader(steady(40) + [50]), ending: :interrupted }
  expect ranges(after_counting(stopped, 1_000_000), 1_000_000) == [(39_000, 41_000)]
}

test "a program that failed just after going back is judged by all that it had read" {
  read = reader(steady(40) + steady(10, 8) + steady(40))
  rewound = Trace {
    ..read,
    samples: read.samples + trace_of([(240, 0)]).samples,
    ending: :exited(1),
  }

  expect survey(rewound, profile_of(rewound, buffer, 90_000), buffer, 3.0).covered.to == 90_000
  expect ranges(rewound, 90_000) == [(39_000, 50_000)]
}

// The same run, if its position was unclear while it was in this range.
fn blinded(trace: Trace, from: Size, to: Size) -> Trace {
  samples = trace.samples.map(sample => if sample.position is :at(at) and from <= at < to {
    Sample { ..sample, position: :unclear }
  } else {
    sample
  })

  Trace { ..trace, samples }
}

test "what was read while the position was unclear doesn't make the rest look slow" {
  trace = blinded(reader(steady(80) + [50] + steady(19)), 0, 70_000)
  expect ranges(trace, 100_000) == [(79_000, 81_000)]
}

// These count buffers, in the input's order. Only a program that read them all exits with 0.
data Course { unclear: u8, before: u8, after: u8, unread: u8 }

test "a steady program's one stall is its only suspect, however much of the input was measured" (
  course: Course,
  ending: Ending,
  was_attached: Bool,
  counts_first: Bool,
) {
  stall = Int(course.unclear) + 10 + Int(course.before)
  costs = steady(stall) + [50] + steady(Int(course.after))
  input_size = (costs.size + if ending is :exited(0) { 0 } else { Int(course.unread) }) * buffer
  run = blinded(Trace { ..reader(costs), ending, was_attached }, 0, Int(course.unclear) * buffer)
  trace = if counts_first { after_counting(run, input_size) } else { run }
  expect ranges(trace, input_size) == [((stall - 1) * buffer, (stall + 1) * buffer)]
}

fn hung_at(offset: Size) -> Trace {
  Trace { ..trace_of([(0, offset), (900, offset)]), ending: :interrupted, was_attached: true }
}

test "a program that hung where it was first seen has a suspect there" {
  expect ranges(hung_at(50_000), 1_000_000) == [(48_000, 50_000)]
}

test "a program that was first seen hung at the end of the input has a suspect there" {
  expect ranges(hung_at(1_000_000), 1_000_000) == [(998_000, 1_000_000)]
}

// The largest input has bins of ten buffers.
test "a hang is a suspect wherever it is, in an input of any size" {
  input_size = each(5000, 1_000_001, (10 * buffer) << 20)
  offset = each(1, buffer, input_size / 2, input_size - buffer / 4, input_size)
  hung = Trace { ..hung_at(offset), ending: each(:interrupted, :gone) }
  found = ranges(hung, input_size)
  expect found.size == 1
  expect found[0].0 <= max(offset - 2 * buffer, 0) and offset <= found[0].1
}

test "a hang is a suspect, however long other workers had been reading elsewhere" (
  unclear_ticks: u32,
) {
  offset = each(buffer, 50_000, 1_000_000)
  start = Int(unclear_ticks)
  seen = trace_of([(start, 0), (start, offset), (start + 100, offset)])
  hung = blinded(Trace { ..seen, ending: :interrupted, was_attached: each(false, true) }, 0, 1)
  expect ranges(hung, 1_000_000) == [(max(offset - 2 * buffer, 0), offset)]
}

test "a very slow buffer is always in a suspect, and suspects never overlap" (
  noise: List<u8>,
  place: u8,
) {
  var costs = steady(5) + noise.map(cost => Int(cost % 8))
  slow = Int(place) % costs.size
  costs[slow] = 100
  found = ranges(reader(costs), costs.size * buffer)
  expect found.any(((from, to)) => from <= slow * buffer and (slow + 1) * buffer <= to)
  for index in 1..found.size { expect found[index - 1].1 <= found[index].0 }
}

fn costly_runs(measure: Measure, tick: Int, ticks: [Int]) -> List<(Size, Size)> {
  stretches.find(ticks.map(count => Cost(count * tick)), criteria_for(measure, 3 * tick, :first), 1)
    .map(bins => (bins.from, bins.to))
}

// What stands for a tick under each measure.
const ticks_by_measure: List<(Measure, Int)> = [
  (:cpu, 10_000_000),
  (:clock, 10_000_000),
  (:memory, 1 << 20),
]

test "a stretch needs five ticks above the threshold, and goes on through a dip of two" {
  (measure, tick) = each(ticks_by_measure)
  expect costly_runs(measure, tick, [3, 5, 5, 3]) == []
  expect costly_runs(measure, tick, [3, 5, 6, 3]) == [(1, 3)]
  expect costly_runs(measure, tick, [9, 2, 2, 6]) == [(0, 4)]
  expect costly_runs(measure, tick, [9, 2, 1, 7]) == [(0, 1)]
  expect costly_runs(measure, tick, [9, 2, 1, 9]) == [(0, 1), (3, 4)]
}

test "a stretch that's a nanosecond or a byte short of five ticks is too cheap" {
  (measure, tick) = each(ticks_by_measure)
  criteria = criteria_for(measure, 10, :first)
  expect stretches.find([5 * tick + 9], criteria, 1).is_empty()
  expect stretches.find([5 * tick + 10], criteria, 1) == [Bins { from: 0, to: 1 }]
}

// Which of these costs begin a suspect, if they're two bins apart among 200 that cost `typical`.
// Each bin is a buffer.
fn costly_among(measure: Measure, typical: Cost, others: [Cost]) -> List<Size> {
  var costs = List.filled(200, typical)
  for index, cost in others { costs.insert(3 * index, cost) }
  memory: List<Size?> = List.filled(costs.size, none)
  profile = Profile { measure, input_size: costs.size, bin_size: 1, costs, memory }
  found = survey(trace_of([(0, 0)]), profile, 1, 3.0)
  expect found.typical == F64(typical)
  found.suspects.map(suspect => suspect.costly.from / 3)
}

const ms = 1_000_000

// The threshold is 30 ms, and no stretch goes on through two typical bins.
test "brief stalls are found if they pass the threshold by half a second in all" {
  measure = each(Measure.cpu, Measure.clock)
  stalls = List.filled(12, Cost(70 * ms))
  expect costly_among(measure, 10 * ms, stalls + [50 * ms]).size == 13
  expect costly_among(measure, 10 * ms, stalls + [50 * ms - 1]) == []

  // A stall that's a suspect already doesn't count, and one that's under a tick does.
  expect costly_among(measure, 10 * ms, stalls + [50 * ms - 1, 80 * ms]) == [13]
  expect costly_among(measure, 10 * ms, stalls + [40 * ms, 40 * ms - 1, 30 * ms + 1]).size == 13
}

test "brief stalls are found only if they pass the threshold by over a tenth of the placed time" {
  measure = each(Measure.cpu, Measure.clock)

  // They pass it by 0.8 s. With the typical bins and the long stall, the time is 8 s.
  stalls = List.filled(20, Cost(70 * ms))
  expect costly_among(measure, 10 * ms, stalls + [4600 * ms]) == [20]
  expect costly_among(measure, 10 * ms, stalls + [4600 * ms - 1]).size == 21
}

test "small rises in memory get no second look" {
  rises = List.filled(100, Cost((11 << 20) - 1))
  expect costly_among(:memory, 2 << 20, rises) == []
}

fn suspects_at(ranges: [(Size, Size)]) -> List<Suspect> {
  ranges.map(((from, to)) => Suspect {
    costly: Range { from: to - 1, to },
    range: Range { from, to },
    cost: 1,
  })
}

test "suspects are apart if they only touch, and not if they share a byte of a margin" {
  found = suspects_at([(10, 20), (30, 40)])
  expect count_apart(suspects_at([(0, 10), (20, 30), (40, 50)]), found) == 3
  expect count_apart(suspects_at([(0, 11), (19, 30), (39, 50)]), found) == 0
  expect count_apart(suspects_at([(0, 50)]), found) == 0
  expect count_apart(found, []) == 2
}
