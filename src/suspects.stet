// Picks out the stretches of the input that cost far more than the rest.
import ./measure { Measure }
import ./profile { Cost, Profile }
import ./range { BufferSize, Range }
import ./trace { Trace }

// Processor time comes in whole ticks, so a stretch needs this much extra to be more than rounding.
fn min_excess(measure: Measure) -> Cost { 5 * measure.tick }

// For the same reason, a stretch goes on through a dip that's no deeper than this.
fn max_dip(measure: Measure) -> Cost { 2 * measure.tick }

// How many times the typical cost a byte has to cost.
pub type Factor = F64 where 1.0 < it < F64.infinity()

// `costly` is where the cost was charged, and `range` is what's reported.
pub data Suspect { costly: Range, range: Range, cost: Cost }

// `covered` is the part of the input that the run has anything to say about. `typical` is the cost
// of one bin of it, and a bin is dear if it costs more than `threshold`. `suspects` are in the
// input's order.
pub data Survey { covered: Range, typical: F64, threshold: Cost, suspects: List<Suspect> }

// How much the bins from `from` up to `to` cost above the threshold.
spec fn excess_in(costs: [Cost], threshold: Int, from: Int, to: Int) -> Int {
  if 0 <= from <= to <= costs.size { costs[from..to].sum() - threshold * (to - from) } else { 0 }
}

// A run of bins that has to be reported: each is dear, and together they're more than rounding.
pub spec fn stands_out(
  costs: [Cost],
  measure: Measure,
  threshold: Int,
  from: Int,
  to: Int,
) -> Bool {
  0 <= from < to <= costs.size
    and excess_in(costs, threshold, from, to) >= min_excess(measure)
    and every bin in from..to { costs[bin] > threshold }
}

// A run of bins that may be reported: it's more than rounding, and both of its ends are dear.
spec fn is_costly(costs: [Cost], measure: Measure, threshold: Int, from: Int, to: Int) -> Bool {
  0 <= from < to <= costs.size
    and excess_in(costs, threshold, from, to) >= min_excess(measure)
    and costs[from] > threshold
    and costs[to - 1] > threshold
}

pub spec fn is_widened(suspect: Suspect, buffer: Int) -> Bool {
  suspect.range.to == suspect.costly.to
    and suspect.range.from == max(suspect.costly.from - buffer, 0)
}

// Whether these bins are all within the costly part of one suspect.
spec fn is_in_a_suspect(from: Int, to: Int, profile: Profile, suspects: [Suspect]) -> Bool {
  any suspect in suspects {
    suspect.costly.from <= from * profile.bin_size
      and min(to * profile.bin_size, profile.input_size) <= suspect.costly.to
  }
}

pub spec fn misses_nothing(survey: Survey, profile: Profile) -> Bool {
  every from: Int, to: Int {
    if stands_out(profile.costs, profile.measure, survey.threshold, from, to) {
      is_in_a_suspect(from, to, profile, survey.suspects)
    }
  }
}

pub fn survey(trace: Trace, profile: Profile, buffer: BufferSize, factor: Factor) -> Survey {
  claim every suspect in result.suspects {
    is_widened(suspect, buffer) and suspect.costly.from < suspect.costly.to <= profile.input_size
  }

  claim every suspect in result.suspects {
    suspect.cost == profile.cost_in(profile.bins_of(suspect.costly))
  }

  claim misses_nothing(result, profile)
  claim result.threshold == threshold_for(typical_cost(profile, result.covered, buffer), factor)

  // A suspect's costly part begins where a costly run does, and ends where one does.
  claim every suspect in result.suspects {
    any from: Int, to: Int {
      is_costly(profile.costs, profile.measure, result.threshold, from, to)
        and suspect.costly.from == from * profile.bin_size
    }
  }

  claim every suspect in result.suspects {
    any from: Int, to: Int {
      is_costly(profile.costs, profile.measure, result.threshold, from, to)
        and suspect.costly.to == min(to * profile.bin_size, profile.input_size)
    }
  }

  // Even once they're widened, no byte is in two suspects.
  claim every next in 1..result.suspects.size {
    result.suspects[next - 1].range.to <= result.suspects[next].range.from
  }

  covered = covered_range(trace, profile, buffer)
  typical = typical_cost(profile, covered, buffer)
  threshold = threshold_for(typical, factor)
  runs = costly_bins(profile.costs, profile.measure, threshold)
  stretches = runs.map(bins => profile.bytes_of(bins))
  suspects = join_near(stretches, buffer).map(costly => Suspect {
    costly,
    range: costly.widened_back(buffer),
    cost: profile.cost_in(profile.bins_of(costly)),
  })

  prove every bins in runs { is_in_a_suspect(bins.from, bins.to, profile, suspects) }
  prove every from: Int, to: Int {
    if is_within_any(from, to, runs) { is_in_a_suspect(from, to, profile, suspects) }
  }

  Survey { covered, typical, threshold, suspects }
}

// How many of the others have a widened range that shares no byte with any of these suspects'.
pub fn count_apart(others: [Suspect], suspects: [Suspect]) -> Size {
  require every next in 1..suspects.size {
    suspects[next - 1].range.to <= suspects[next].range.from
  }

  require every suspect in suspects { suspect.range.size() > 0 }
  claim result
    == others.count(other => not suspects.any(suspect => suspect.range.overlaps(other.range)))

  others.count(other => {
    first = suspects.partition_point(suspect => suspect.range.to <= other.range.from)
    first == suspects.size or not suspects[first].range.overlaps(other.range)
  })
}

fn threshold_for(typical: F64, factor: Factor) -> Cost {
  (typical * factor).ceil().to_int_clamped(0, Int.max_value())
}

// A fast program may read much of a file before the first sample or after the last, and that part
// is what shows the rest to be slow. But one that isn't known to have succeeded may never have read
// its last part.
fn covered_range(trace: Trace, profile: Profile, buffer: BufferSize) -> Range {
  claim result.to <= profile.input_size

  input_size = profile.input_size
  offsets = profile.measure.offsets(trace.samples).filter(offset => offset <= input_size)
  first = offsets.min() else return Range { from: 0, to: 0 }

  // Four steps more give a program that hung at once something to be compared with. They're taken
  // from before it if the input ends too soon.
  step = max(buffer, profile.bin_size)
  to = if trace.ending.is_success() {
    input_size
  } else {
    min(reach(offsets, profile) + 4 * step, input_size)
  }

  from = if trace.was_attached { max(min(first - buffer, to - 5 * step), 0) } else { 0 }
  Range { from, to }
}

// How far a stopped program's work had got. That's where it stopped, since it may only have skimmed
// the rest, as in counting lines. But if the rest took most of its cost, it had just gone back.
fn reach(offsets: [Size], profile: Profile) -> Size {
  last = offsets.last() else panic("there's an offset")
  beyond = profile.cost_in(profile.bins_of(Range { from: last, to: profile.input_size }))
  if beyond > profile.costs.sum() / 2 {
    offsets.max() else panic("there's an offset")
  } else {
    last
  }
}

// The median, unless that's too small to have been measured.
fn typical_cost(profile: Profile, covered: Range, buffer: BufferSize) -> F64 {
  bins = profile.bins_of(covered)
  placed = profile.costs[bins.from..bins.to]
  if placed.is_empty() { return least_typical_cost(profile.measure, 0) }

  // Bins that got no cost weren't free if they were read while the position was unclear. But if one
  // stall is all that was seen, there's no sign that the other readers were anywhere near it.
  unseen = placed.count(cost => cost == 0)
  is_one_stall = (placed.size - unseen) * profile.bin_size <= 2 * max(buffer, profile.bin_size)
  unseen_cost: Cost = if is_one_stall { 0 } else { profile.unclear_cost / max(unseen, 1) }
  costs: List<Cost> = placed.map(cost => if cost == 0 { unseen_cost } else { cost })
  max(F64(median(costs)), least_typical_cost(profile.measure, costs.size))
}

// Whether most of the covered input was too cheap to measure, so that its typical cost is a guess.
pub fn Survey.is_typical_a_guess(self, profile: Profile) -> Bool {
  @typical <= least_typical_cost(profile.measure, profile.bins_of(@covered).size())
}

fn least_typical_cost(measure: Measure, bin_count: Size) -> F64 {
  F64(min_excess(measure)) / F64(max(bin_count, 1))
}

fn median(costs: [Cost]) -> Cost {
  require costs.size > 0
  claim 2 * costs.count(cost => cost < result) < costs.size
  claim 2 * costs.count(cost => cost > result) <= costs.size

  costs.sorted()[(costs.size - 1) / 2]
}

spec fn are_in_order(ranges: [Range], gap: Int) -> Bool {
  every next in 1..ranges.size { ranges[next - 1].to + gap <= ranges[next].from }
}

spec fn is_within_any(from: Int, to: Int, ranges: [Range]) -> Bool {
  any range in ranges { range.from <= from and to <= range.to }
}

// Finds the runs of bins whose cost above the threshold adds up to more than noise.
fn costly_bins(costs: [Cost], measure: Measure, threshold: Cost) -> List<Range> {
  claim are_in_order(result, 0)
  claim every bins in result { is_costly(costs, measure, threshold, bins.from, bins.to) }
  claim every from: Int, to: Int {
    if stands_out(costs, measure, threshold, from, to) { is_within_any(from, to, result) }
  }

  var found = List<Range>(), from: Size = 0
  while from < costs.size {
    invariant are_in_order(found, 0) and every bins in found { bins.to <= from }
    invariant every start: Int, end: Int {
      if start < from and stands_out(costs, measure, threshold, start, end) {
        is_within_any(start, end, found)
      }
    }

    (to, excess) = climb(costs, measure, threshold, from)
    if excess >= min_excess(measure) { found.push(Range { from, to }) }
    from = max(to, from + 1)
  }

  found
}

// Follows a run from this bin until its excess is used up or it dips too far. Returns where the
// excess was greatest, and how great.
fn climb(costs: [Cost], measure: Measure, threshold: Cost, from: Size) -> (Size, Cost) {
  require from < costs.size
  claim from <= result.0 <= costs.size and result.1 == excess_in(costs, threshold, from, result.0)
  claim if result.1 > 0 { costs[from] > threshold and costs[result.0 - 1] > threshold }

  // It doesn't stop partway through a run that stands out.
  claim every start in from..max(result.0, from + 1) {
    every end: Int {
      if stands_out(costs, measure, threshold, start, end) {
        end <= result.0 and result.1 >= min_excess(measure)
      }
    }
  }

  var to = from, excess = 0, best_excess: Cost = 0
  for bin in from..costs.size {
    invariant from <= to <= bin and excess == excess_in(costs, threshold, from, bin)
    invariant best_excess == excess_in(costs, threshold, from, to)
    invariant if bin > from {
      costs[from] > threshold and to > from and costs[to - 1] > threshold
    }

    invariant if to < bin { costs[to] <= threshold }
    invariant every point in from..bin + 1 {
      0 <= excess_in(costs, threshold, from, point) <= best_excess
    }

    excess += costs[bin] - threshold
    if excess > best_excess {
      best_excess = excess
      to = bin + 1
    }

    if excess <= 0 or best_excess - excess > max_dip(measure) { break }
  }

  prove every start in from..to {
    every end in start..to + 1 {
      excess_in(costs, threshold, start, end)
        == excess_in(costs, threshold, from, end) - excess_in(costs, threshold, from, start)
    }
  }

  (to, best_excess)
}

// Joins the stretches that would overlap once they're widened.
fn join_near(stretches: [Range], buffer: BufferSize) -> List<Range> {
  proved require are_in_order(stretches, 0)
  claim are_in_order(result, buffer)
  claim every stretch in stretches { is_within_any(stretch.from, stretch.to, result) }
  claim every range in result {
    any stretch in stretches { stretch.from == range.from and stretch.to <= range.to }
  }

  claim every range in result {
    any stretch in stretches { stretch.to == range.to }
  }

  var joined = List<Range>()
  for at, stretch in stretches {
    invariant if at == 0 {
      joined.is_empty()
    } else {
      joined.size > 0 and joined[joined.size - 1].to == stretches[at - 1].to
    }

    if edit joined.last() is some(last) and stretch.from - last.to < buffer {
      last.to = stretch.to
    } else {
      joined.push(stretch)
    }
  }

  joined
}
