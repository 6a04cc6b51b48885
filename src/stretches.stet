// Finds the stretches of bins that cost more than a threshold. Nothing here is counted in bytes.
//
// A bin is costly if it costs more than the threshold, and is otherwise quiet. A run is some bins
// in a row, and its excess is what they cost above the threshold, less what its quiet bins fall
// short by. `find` makes the stretches in three steps:
// 1. `qualifying_runs` finds the runs whose excess reaches the minimum. It follows each by `climb`.
// 2. `join_near` joins those that are less than a buffer apart. `joined_runs` is these two steps.
// 3. `divided` cuts the result wherever `first_divide` finds a quiet buffer between two runs that
//    each stand out, and takes the first two steps again on each side of the cut.
import ./profile { Bins, Cost }

// How many bins it takes to hold a buffer.
pub type Gap = Size where it >= 1

// A run's excess has to reach `minimum`. It goes on through quiet bins, so long as they take no
// more than `max_dip` off its excess.
pub data Criteria { threshold: Cost, minimum: Cost, max_dip: Cost } where minimum > 0

// How much the bins from `from` up to `to` cost above the threshold.
spec fn excess_in(costs: [Cost], threshold: Int, from: Int, to: Int) -> Int {
  if 0 <= from <= to <= costs.size { costs[from..to].sum() - threshold * (to - from) } else { 0 }
}

// A run of bins that has to be reported: each is costly, and together they're more than rounding.
pub spec fn stands_out(costs: [Cost], criteria: Criteria, from: Int, to: Int) -> Bool {
  0 <= from < to <= costs.size
    and excess_in(costs, criteria.threshold, from, to) >= criteria.minimum
    and every bin in from..to { costs[bin] > criteria.threshold }
}

// A run of bins that may be reported: it's more than rounding, and both of its ends are costly.
pub spec fn qualifies(costs: [Cost], criteria: Criteria, from: Int, to: Int) -> Bool {
  0 <= from < to <= costs.size
    and excess_in(costs, criteria.threshold, from, to) >= criteria.minimum
    and costs[from] > criteria.threshold
    and costs[to - 1] > criteria.threshold
}

pub spec fn is_quiet(costs: [Cost], criteria: Criteria, from: Int, to: Int) -> Bool {
  0 <= from <= to <= costs.size and every bin in from..to { costs[bin] <= criteria.threshold }
}

// Whether some run among these bins stands out.
pub spec fn has_standout(costs: [Cost], criteria: Criteria, from: Int, to: Int) -> Bool {
  any start: Int, end: Int {
    from <= start and end <= to and stands_out(costs, criteria, start, end)
  }
}

pub spec fn are_in_order(runs: [Bins], gap: Int) -> Bool {
  every next in 1..runs.size { runs[next - 1].to + gap <= runs[next].from }
}

pub spec fn is_within_any(from: Int, to: Int, runs: [Bins]) -> Bool {
  any bins in runs { bins.from <= from and to <= bins.to }
}

// Whether `gap` quiet bins lie between two runs that stand out among these bins.
pub spec fn is_divided(costs: [Cost], criteria: Criteria, gap: Int, from: Int, to: Int) -> Bool {
  any at: Int {
    is_quiet(costs, criteria, at, at + gap)
      and has_standout(costs, criteria, from, at)
      and has_standout(costs, criteria, at + gap, to)
  }
}

// Whether these bins begin where a qualifying run does, and end where one does.
pub spec fn has_qualifying_ends(costs: [Cost], criteria: Criteria, bins: Bins) -> Bool {
  bins.from < bins.to <= costs.size
    and (any to: Int { qualifies(costs, criteria, bins.from, to) })
    and any from: Int { qualifies(costs, criteria, from, bins.to) }
}

// The costly stretches, in order.
pub fn find(costs: [Cost], criteria: Criteria, gap: Gap) -> List<Bins> {
  claim are_in_order(result, gap)
  claim every bins in result { has_qualifying_ends(costs, criteria, bins) }
  claim every bins in result { not is_divided(costs, criteria, gap, bins.from, bins.to) }
  claim every from: Int, to: Int {
    if stands_out(costs, criteria, from, to) { is_within_any(from, to, result) }
  }

  var found = List<Bins>()

  // Runs are joined before any is divided, so that a stretch that needs no dividing is left alone.
  wholes = joined_runs(costs, criteria, gap, Bins { from: 0, to: costs.size })
  for done, whole in wholes {
    invariant every bins in found { done > 0 and bins.to <= wholes[done - 1].to }
    invariant every from: Int, to: Int {
      if stands_out(costs, criteria, from, to) and is_within_any(from, to, wholes[..done]) {
        is_within_any(from, to, found)
      }
    }

    found.extend(divided(costs, criteria, gap, whole))
  }

  found
}

// Cuts a stretch wherever a quiet gap lies between two runs that stand out. A cheaper run between
// them goes with the earlier if it adds to that, and otherwise may go with the later.
fn divided(costs: [Cost], criteria: Criteria, gap: Gap, whole: Bins) -> List<Bins> {
  require whole.to <= costs.size
  claim are_in_order(result, gap)
  claim every bins in result { whole.from <= bins.from and bins.to <= whole.to }
  claim every bins in result { has_qualifying_ends(costs, criteria, bins) }
  claim every bins in result { not is_divided(costs, criteria, gap, bins.from, bins.to) }
  claim every from: Int, to: Int {
    if whole.from <= from and to <= whole.to and stands_out(costs, criteria, from, to) {
      is_within_any(from, to, result)
    }
  }

  var found = List<Bins>(), rest = whole
  while first_divide(costs, criteria, gap, rest) is some(at) {
    invariant whole.from <= rest.from and rest.to == whole.to
    invariant are_in_order(found, gap)
    invariant every bins in found { whole.from <= bins.from and bins.to + gap <= rest.from }
    invariant every from: Int, to: Int {
      if whole.from <= from < rest.from and stands_out(costs, criteria, from, to) {
        is_within_any(from, to, found)
      }
    }

    before = joined_runs(costs, criteria, gap, Bins { ..rest, to: at })
    last = before.last() else panic("a run before the gap stands out")
    rest = Bins { ..rest, from: last.to + gap }
    found.extend(before)
  }

  found + joined_runs(costs, criteria, gap, rest)
}

// Finds the first two runs that stand out and have `gap` quiet bins between them. Returns where the
// last such gap between them starts.
fn first_divide(costs: [Cost], criteria: Criteria, gap: Gap, bins: Bins) -> Size? {
  require bins.to <= costs.size
  claim not is_divided(costs, criteria, gap, bins.from, result else bins.to)
  claim if result is some(at) {
    bins.from <= at <= bins.to - gap and is_quiet(costs, criteria, at, at + gap)
  }

  // `excess` is that of the unbroken run that ends here, and `quiet` is the size of a quiet one.
  var excess = 0, quiet = 0, has_stood_out = false, divide: Size? = none
  for bin in bins.from..bins.to {
    invariant excess >= 0 and 0 <= quiet <= bin - bins.from
    invariant is_quiet(costs, criteria, bin - quiet, bin)
    invariant bin - quiet == bins.from or costs[bin - quiet - 1] > criteria.threshold
    invariant every start in bins.from..bin + 1 {
      if every each in start..bin { costs[each] > criteria.threshold } {
        excess_in(costs, criteria.threshold, start, bin) <= excess
      }
    }

    invariant if has_standout(costs, criteria, bins.from, bin) { has_stood_out }
    invariant if divide is some(at) {
      bins.from <= at <= bin - gap and is_quiet(costs, criteria, at, at + gap)
    } else {
      every at in bins.from..bin - gap + 1 {
        not (is_quiet(costs, criteria, at, at + gap)
          and has_standout(costs, criteria, bins.from, at))
      }
    }

    invariant not is_divided(costs, criteria, gap, bins.from, bin)

    if costs[bin] > criteria.threshold {
      (excess, quiet) = (excess + (costs[bin] - criteria.threshold), 0)
      if excess >= criteria.minimum {
        if divide is not none { return divide }
        has_stood_out = true
      }
    } else {
      (excess, quiet) = (0, quiet + 1)
      if has_stood_out and quiet >= gap { divide = bin + 1 - gap }
    }
  }

  none
}

// The qualifying runs among these bins, with those that are less than `gap` apart joined.
fn joined_runs(costs: [Cost], criteria: Criteria, gap: Gap, within: Bins) -> List<Bins> {
  require within.to <= costs.size
  claim are_in_order(result, gap)
  claim every bins in result { within.from <= bins.from and bins.to <= within.to }
  claim every bins in result { has_qualifying_ends(costs, criteria, bins) }
  claim every from: Int, to: Int {
    if within.from <= from and to <= within.to and stands_out(costs, criteria, from, to) {
      is_within_any(from, to, result)
    }
  }

  join_near(qualifying_runs(costs, criteria, within), gap)
}

// Finds the runs among these bins whose excess reaches the minimum.
fn qualifying_runs(costs: [Cost], criteria: Criteria, within: Bins) -> List<Bins> {
  require within.to <= costs.size
  claim are_in_order(result, 0)
  claim every bins in result { within.from <= bins.from and bins.to <= within.to }
  claim every bins in result { qualifies(costs, criteria, bins.from, bins.to) }
  claim every from: Int, to: Int {
    if within.from <= from and to <= within.to and stands_out(costs, criteria, from, to) {
      is_within_any(from, to, result)
    }
  }

  var found = List<Bins>(), from = within.from
  while from < within.to {
    invariant within.from <= from <= within.to
    invariant every start: Int, end: Int {
      if within.from <= start < from
          and end <= within.to
          and stands_out(costs, criteria, start, end) {
        is_within_any(start, end, found)
      }
    }

    (to, excess) = climb(costs, criteria, from, within.to)
    if excess >= criteria.minimum { found.push(Bins { from, to }) }
    from = max(to, from + 1)
  }

  found
}

// Follows a run from this bin until its excess is used up, it dips too far or it reaches `limit`.
// Returns where the excess was greatest, and how great.
fn climb(costs: [Cost], criteria: Criteria, from: Size, limit: Size) -> (Size, Cost) {
  require from < limit <= costs.size
  claim from <= result.0 <= limit
    and result.1 == excess_in(costs, criteria.threshold, from, result.0)
  claim if result.1 > 0 {
    costs[from] > criteria.threshold and costs[result.0 - 1] > criteria.threshold
  }

  // It doesn't stop partway through a run that stands out.
  claim every start in from..max(result.0, from + 1) {
    every end: Int {
      if end <= limit and stands_out(costs, criteria, start, end) {
        end <= result.0 and result.1 >= criteria.minimum
      }
    }
  }

  var to = from, excess = 0, best_excess: Cost = 0
  for bin in from..limit {
    invariant from <= to <= bin and excess == excess_in(costs, criteria.threshold, from, bin)
    invariant best_excess == excess_in(costs, criteria.threshold, from, to)
    invariant if bin > from {
      costs[from] > criteria.threshold and to > from and costs[to - 1] > criteria.threshold
    }

    invariant if to < bin { costs[to] <= criteria.threshold }
    invariant every point in from..bin + 1 {
      0 <= excess_in(costs, criteria.threshold, from, point) <= best_excess
    }

    excess += costs[bin] - criteria.threshold
    if excess > best_excess {
      best_excess = excess
      to = bin + 1
    }

    if excess <= 0 or best_excess - excess > criteria.max_dip { break }
  }

  prove every start in from..to {
    every end in start..to + 1 {
      excess_in(costs, criteria.threshold, start, end)
        == excess_in(costs, criteria.threshold, from, end)
          - excess_in(costs, criteria.threshold, from, start)
    }
  }

  (to, best_excess)
}

// Joins the runs that would overlap once they're widened.
fn join_near(runs: [Bins], gap: Gap) -> List<Bins> {
  proved require are_in_order(runs, 0)
  claim are_in_order(result, gap)
  claim every run in runs { is_within_any(run.from, run.to, result) }
  claim every bins in result {
    any run in runs { run.from == bins.from and run.to <= bins.to }
  }

  claim every bins in result {
    any run in runs { run.to == bins.to }
  }

  var joined = List<Bins>()
  for at, run in runs {
    invariant if at == 0 {
      joined.is_empty()
    } else {
      joined.size > 0 and joined[joined.size - 1].to == runs[at - 1].to
    }

    if edit joined.last() is some(last) and run.from - last.to < gap {
      last.to = run.to
    } else {
      joined.push(run)
    }
  }

  joined
}

// What the bins that are in none of these runs cost above the threshold, wherever they're above
// it.
pub spec fn excess_outside_due(costs: [Cost], threshold: Int, runs: [Bins]) -> Int {
  range_list(0, costs.size).sum(bin => {
    if is_within_any(bin, bin + 1, runs) { 0 } else { max(costs[bin] - threshold, 0) }
  })
}

pub fn excess_outside(costs: [Cost], threshold: Cost, runs: [Bins]) -> Cost {
  require every bins in runs { bins.to <= costs.size }
  claim result == excess_outside_due(costs, threshold, runs)

  var excesses: List<Cost> = costs.map(cost => max(cost - threshold, 0))
  for done, bins in runs {
    invariant excesses.size == costs.size and every bin, excess in excesses {
      excess
        == if is_within_any(bin, bin + 1, runs[..done]) {
          0
        } else {
          max(costs[bin] - threshold, 0)
        }
    }

    excesses[bins.from..bins.to].fill(0)
  }

  excesses.sum()
}
