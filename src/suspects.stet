// Picks out the stretches of the input that cost far more than the rest.
import ./measure { Measure }
import ./profile { Bins, Cost, Profile }
import ./range { BufferSize, Range }
import ./stretches {
  Criteria, Gap, excess_outside_due, has_standout, is_quiet, is_within_any, qualifies, stands_out,
}
import ./trace { Trace }

// Processor time comes in whole ticks, so at the first look a stretch needs an excess of five to be
// more than rounding. If that leaves out many brief stalls, a second look accepts one.
table Look | min_ticks: Int {
  first    | 5
  second   | 1
}

fn min_excess(measure: Measure, look: Look) -> Cost { look.min_ticks * measure.tick }

// Rounding can also make a dip, so a stretch goes on through one of two ticks.
fn criteria_for(measure: Measure, threshold: Cost, look: Look) -> Criteria {
  Criteria { threshold, minimum: min_excess(measure, look), max_dip: 2 * measure.tick }
}

// Brief stalls only get a second look if they add up to half a second.
const min_brief_total = 500_000_000

// How many times the typical cost a byte has to cost.
pub type Factor = F64 where 1.0 < it < F64.infinity()

// `costly` is the bytes of a stretch, where the cost was charged, and `range` is what's reported.
pub data Suspect { costly: Range, range: Range, cost: Cost }

// `covered` is the part of the input that the run has anything to say about. `typical` is the cost
// of one bin of it. `criteria` are those of the last look. `suspects` are in the input's order.
pub data Survey { covered: Range, typical: F64, criteria: Criteria, suspects: List<Suspect> }

pub spec fn is_widened(suspect: Suspect, buffer: Int) -> Bool {
  suspect.range.to == suspect.costly.to
    and suspect.range.from == max(suspect.costly.from - buffer, 0)
}

// Whether these bins are all within the costly part of one suspect.
spec fn is_in_a_suspect(from: Int, to: Int, profile: Profile, suspects: [Suspect]) -> Bool {
  any suspect in suspects {
    suspect.costly.from <= from * profile.bin_size
      and min(to * profile.bin_size, profile.input_size) <= suspect.costly.to
  }
}

pub spec fn misses_nothing(survey: Survey, profile: Profile) -> Bool {
  every from: Int, to: Int {
    if stands_out(profile.costs, survey.criteria, from, to) {
      is_in_a_suspect(from, to, profile, survey.suspects)
    }
  }
}

// What the bins outside these suspects' costly parts cost above the threshold, where they do.
spec fn unexplained(profile: Profile, threshold: Int, suspects: [Suspect]) -> Int {
  range_list(0, profile.costs.size).sum(bin => {
    if is_in_a_suspect(bin, bin + 1, profile, suspects) {
      0
    } else {
      max(profile.costs[bin] - threshold, 0)
    }
  })
}

pub fn survey(trace: Trace, profile: Profile, buffer: BufferSize, factor: Factor) -> Survey {
  claim every suspect in result.suspects {
    is_widened(suspect, buffer) and suspect.costly.from < suspect.costly.to <= profile.input_size
  }

  claim every suspect in result.suspects {
    suspect.cost == profile.cost_in(profile.bins_of(suspect.costly))
  }

  claim misses_nothing(result, profile)
  claim result.criteria.threshold
    == threshold_for(typical_cost(profile, result.covered, buffer), factor)

  claim result.criteria.minimum == 5 * profile.measure.tick
    or (profile.measure is not :memory and result.criteria.minimum == profile.measure.tick)

  // Much time is only left unexplained if it's in runs whose excess is under 10 ms.
  claim if profile.measure is not :memory and result.criteria.minimum > 10_000_000 {
    left = unexplained(profile, result.criteria.threshold, result.suspects)
    left < 500_000_000 or 10 * left <= profile.costs.sum()
  }

  // A suspect's costly part begins where a qualifying run does, and ends where one does.
  claim every suspect in result.suspects {
    any from: Int, to: Int {
      qualifies(profile.costs, result.criteria, from, to)
        and suspect.costly.from == from * profile.bin_size
    }
  }

  claim every suspect in result.suspects {
    any from: Int, to: Int {
      qualifies(profile.costs, result.criteria, from, to)
        and suspect.costly.to == min(to * profile.bin_size, profile.input_size)
    }
  }

  // Stretches that each stand out, with a quiet buffer between them, are separate suspects.
  claim every suspect in result.suspects {
    bins = profile.bins_of(suspect.costly)
    every from: Int, to: Int {
      if is_quiet(profile.costs, result.criteria, from, to)
          and (to - from) * profile.bin_size >= buffer {
        not has_standout(profile.costs, result.criteria, bins.from, from)
          or not has_standout(profile.costs, result.criteria, to, bins.to)
      }
    }
  }

  // Even once they're widened, no byte is in two suspects.
  claim every next in 1..result.suspects.size {
    result.suspects[next - 1].range.to <= result.suspects[next].range.from
  }

  covered = covered_range(trace, profile, buffer)
  typical = typical_cost(profile, covered, buffer)
  gap = buffer.ceil_div(profile.bin_size)
  (criteria, runs) = find_stretches(profile, threshold_for(typical, factor), gap)
  suspects = runs.map(bins => profile.bytes_of(bins)).map(costly => Suspect {
    costly,
    range: costly.widened_back(buffer),
    cost: profile.cost_in(profile.bins_of(costly)),
  })

  // What's known of the runs in bins holds of the suspects in bytes.
  prove gap * profile.bin_size >= buffer
  prove every from: Int, to: Int {
    if (to - from) * profile.bin_size >= buffer { to - from >= gap }
  }

  prove every bins in runs { profile.bins_of(profile.bytes_of(bins)) == bins }
  prove every next in 1..runs.size {
    runs[next - 1].to * profile.bin_size + buffer <= runs[next].from * profile.bin_size
  }

  prove every bins in runs { is_in_a_suspect(bins.from, bins.to, profile, suspects) }
  prove every from: Int, to: Int {
    if is_within_any(from, to, runs) { is_in_a_suspect(from, to, profile, suspects) }
  }

  Survey { covered, typical, criteria, suspects }
}

// The stretches of the first look, or of the second if that's called for, and that look's criteria.
fn find_stretches(profile: Profile, threshold: Cost, gap: Gap) -> (Criteria, List<Bins>) {
  first = criteria_for(profile.measure, threshold, :first)
  runs = stretches.find(profile.costs, first, gap)
  if not has_brief_stalls(profile, threshold, runs) { return (first, runs) }

  second = criteria_for(profile.measure, threshold, :second)
  (second, stretches.find(profile.costs, second, gap))
}

// Whether these runs of bins leave out too much time above the threshold for it to be rounding.
fn has_brief_stalls(profile: Profile, threshold: Cost, runs: [Bins]) -> Bool {
  if profile.measure is :memory { return false }
  left = stretches.excess_outside(profile.costs, threshold, runs)
  left >= min_brief_total and left > profile.costs.sum() / 10
}

// How many of the others have a widened range that shares no byte with any of these suspects'.
pub fn count_apart(others: [Suspect], suspects: [Suspect]) -> Size {
  require every next in 1..suspects.size {
    suspects[next - 1].range.to <= suspects[next].range.from
  }

  require every suspect in suspects { suspect.range.size() > 0 }
  claim result
    == others.count(other => not suspects.any(suspect => suspect.range.overlaps(other.range)))

  others.count(other => {
    first = suspects.partition_point(suspect => suspect.range.to <= other.range.from)
    first == suspects.size or not suspects[first].range.overlaps(other.range)
  })
}

fn threshold_for(typical: F64, factor: Factor) -> Cost {
  (typical * factor).ceil().to_int_clamped(0, Int.max_value())
}

// A fast program may read much of a file before the first sample or after the last, and that part
// is what shows the rest to be slow. But one that isn't known to have succeeded may never have read
// its last part.
fn covered_range(trace: Trace, profile: Profile, buffer: BufferSize) -> Range {
  claim result.to <= profile.input_size

  input_size = profile.input_size
  offsets = profile.measure.offsets(trace.samples).filter(offset => offset <= input_size)
  first = offsets.min() else return Range { from: 0, to: 0 }

  // Four steps more give a program that hung at once something to be compared with. They're taken
  // from before it if the input ends too soon.
  step = max(buffer, profile.bin_size)
  to = if trace.ending.is_success() {
    input_size
  } else {
    min(reach(offsets, profile) + 4 * step, input_size)
  }

  from = if trace.was_attached { max(min(first - buffer, to - 5 * step), 0) } else { 0 }
  Range { from, to }
}

// How far a stopped program's work had got. That's where it stopped, since it may only have skimmed
// the rest, as in counting lines. But if the rest took most of its cost, it had just gone back.
fn reach(offsets: [Size], profile: Profile) -> Size {
  last = offsets.last() else panic("there's an offset")
  beyond = profile.cost_in(profile.bins_of(Range { from: last, to: profile.input_size }))
  if beyond > profile.costs.sum() / 2 {
    offsets.max() else panic("there's an offset")
  } else {
    last
  }
}

// The median, unless that's too small to have been measured.
fn typical_cost(profile: Profile, covered: Range, buffer: BufferSize) -> F64 {
  bins = profile.bins_of(covered)
  placed = profile.costs[bins.from..bins.to]
  if placed.is_empty() { return least_typical_cost(profile.measure, 0) }

  // Bins that got no cost weren't free if they were read while the position was unclear. But if one
  // stall is all that was seen, there's no sign that the other readers were anywhere near it.
  unseen = placed.count(cost => cost == 0)
  is_one_stall = (placed.size - unseen) * profile.bin_size <= 2 * max(buffer, profile.bin_size)
  unseen_cost: Cost = if is_one_stall { 0 } else { profile.unclear_cost / max(unseen, 1) }
  costs: List<Cost> = placed.map(cost => if cost == 0 { unseen_cost } else { cost })
  max(F64(median(costs)), least_typical_cost(profile.measure, costs.size))
}

// Whether most of the covered input was too cheap to measure, so that its typical cost is a guess.
pub fn Survey.is_typical_a_guess(self, profile: Profile) -> Bool {
  @typical <= least_typical_cost(profile.measure, profile.bins_of(@covered).count())
}

fn least_typical_cost(measure: Measure, bin_count: Size) -> F64 {
  F64(min_excess(measure, :first)) / F64(max(bin_count, 1))
}

fn median(costs: [Cost]) -> Cost {
  require costs.size > 0
  claim 2 * costs.count(cost => cost < result) < costs.size
  claim 2 * costs.count(cost => cost > result) <= costs.size

  costs.sorted()[(costs.size - 1) / 2]
}
