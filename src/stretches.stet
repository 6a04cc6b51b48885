// Finds the runs of bins that cost more than a threshold.
import ./profile { Cost }
import ./range { BufferSize, Range }

// A bin is dear if it costs more than `threshold`. A run of bins has to pass that by `minimum` in
// all, and goes on through a dip that's no deeper than `max_dip`.
pub data Criteria { threshold: Cost, minimum: Cost, max_dip: Cost } where minimum > 0

// How much the bins from `from` up to `to` cost above the threshold.
spec fn excess_in(costs: [Cost], threshold: Int, from: Int, to: Int) -> Int {
  if 0 <= from <= to <= costs.size { costs[from..to].sum() - threshold * (to - from) } else { 0 }
}

// A run of bins that has to be reported: each is dear, and together they're more than rounding.
pub spec fn stands_out(costs: [Cost], criteria: Criteria, from: Int, to: Int) -> Bool {
  0 <= from < to <= costs.size
    and excess_in(costs, criteria.threshold, from, to) >= criteria.minimum
    and every bin in from..to { costs[bin] > criteria.threshold }
}

// A run of bins that may be reported: it's more than rounding, and both of its ends are dear.
pub spec fn is_costly(costs: [Cost], criteria: Criteria, from: Int, to: Int) -> Bool {
  0 <= from < to <= costs.size
    and excess_in(costs, criteria.threshold, from, to) >= criteria.minimum
    and costs[from] > criteria.threshold
    and costs[to - 1] > criteria.threshold
}

pub spec fn is_quiet(costs: [Cost], criteria: Criteria, from: Int, to: Int) -> Bool {
  0 <= from <= to <= costs.size and every bin in from..to { costs[bin] <= criteria.threshold }
}

// Whether some run among these bins stands out.
pub spec fn has_standout(costs: [Cost], criteria: Criteria, from: Int, to: Int) -> Bool {
  any start: Int, end: Int {
    from <= start and end <= to and stands_out(costs, criteria, start, end)
  }
}

pub spec fn are_in_order(ranges: [Range], gap: Int) -> Bool {
  every next in 1..ranges.size { ranges[next - 1].to + gap <= ranges[next].from }
}

pub spec fn is_within_any(from: Int, to: Int, ranges: [Range]) -> Bool {
  any range in ranges { range.from <= from and to <= range.to }
}

// Finds the runs of bins whose cost above the threshold adds up to more than noise.
pub fn costly_bins(costs: [Cost], criteria: Criteria) -> List<Range> {
  claim are_in_order(result, 0)
  claim every bins in result { is_costly(costs, criteria, bins.from, bins.to) }
  claim every from: Int, to: Int {
    if stands_out(costs, criteria, from, to) { is_within_any(from, to, result) }
  }

  var found = List<Range>(), from: Size = 0
  while from < costs.size {
    invariant are_in_order(found, 0) and every bins in found { bins.to <= from }
    invariant every start: Int, end: Int {
      if start < from and stands_out(costs, criteria, start, end) {
        is_within_any(start, end, found)
      }
    }

    (to, excess) = climb(costs, criteria, from)
    if excess >= criteria.minimum { found.push(Range { from, to }) }
    from = max(to, from + 1)
  }

  found
}

// Follows a run from this bin until its excess is used up or it dips too far. Returns where the
// excess was greatest, and how great.
fn climb(costs: [Cost], criteria: Criteria, from: Size) -> (Size, Cost) {
  require from < costs.size
  claim from <= result.0 <= costs.size
    and result.1 == excess_in(costs, criteria.threshold, from, result.0)
  claim if result.1 > 0 {
    costs[from] > criteria.threshold and costs[result.0 - 1] > criteria.threshold
  }

  // It doesn't stop partway through a run that stands out.
  claim every start in from..max(result.0, from + 1) {
    every end: Int {
      if stands_out(costs, criteria, start, end) {
        end <= result.0 and result.1 >= criteria.minimum
      }
    }
  }

  var to = from, excess = 0, best_excess: Cost = 0
  for bin in from..costs.size {
    invariant from <= to <= bin and excess == excess_in(costs, criteria.threshold, from, bin)
    invariant best_excess == excess_in(costs, criteria.threshold, from, to)
    invariant if bin > from {
      costs[from] > criteria.threshold and to > from and costs[to - 1] > criteria.threshold
    }

    invariant if to < bin { costs[to] <= criteria.threshold }
    invariant every point in from..bin + 1 {
      0 <= excess_in(costs, criteria.threshold, from, point) <= best_excess
    }

    excess += costs[bin] - criteria.threshold
    if excess > best_excess {
      best_excess = excess
      to = bin + 1
    }

    if excess <= 0 or best_excess - excess > criteria.max_dip { break }
  }

  prove every start in from..to {
    every end in start..to + 1 {
      excess_in(costs, criteria.threshold, start, end)
        == excess_in(costs, criteria.threshold, from, end)
          - excess_in(costs, criteria.threshold, from, start)
    }
  }

  (to, best_excess)
}

// Joins the stretches that would overlap once they're widened.
pub fn join_near(stretches: [Range], buffer: BufferSize) -> List<Range> {
  proved require are_in_order(stretches, 0)
  claim are_in_order(result, buffer)
  claim every stretch in stretches { is_within_any(stretch.from, stretch.to, result) }
  claim every range in result {
    any stretch in stretches { stretch.from == range.from and stretch.to <= range.to }
  }

  claim every range in result {
    any stretch in stretches { stretch.to == range.to }
  }

  var joined = List<Range>()
  for at, stretch in stretches {
    invariant if at == 0 {
      joined.is_empty()
    } else {
      joined.size > 0 and joined[joined.size - 1].to == stretches[at - 1].to
    }

    if edit joined.last() is some(last) and stretch.from - last.to < buffer {
      last.to = stretch.to
    } else {
      joined.push(stretch)
    }
  }

  joined
}
