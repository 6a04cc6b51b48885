// Picks out the stretches of the input that cost far more than the rest.
import ./profile { Profile }
import ./range { BufferSize, Range }
import ./trace { Nanos, Trace, nanos_per_tick }

// Time comes in whole ticks, so a stretch needs this much extra to be more than rounding.
const min_excess_nanos = 5 * nanos_per_tick

// For the same reason, a stretch goes on through a dip that's no deeper than this.
const max_dip_nanos = 2 * nanos_per_tick

// How many times the typical cost a byte has to cost.
pub type Factor = F64 where 1.0 < it < F64.infinity()

// `costly` is where the time was charged, and `range` is what's reported.
pub data Suspect { costly: Range, range: Range, nanos: Nanos }

// `covered` is the part of the input that the run has anything to say about. `typical_nanos` is for
// one bin of it. `suspects` are in the input's order.
pub data Survey { covered: Range, typical_nanos: F64, suspects: List<Suspect> }

pub fn survey(trace: Trace, profile: Profile, buffer: BufferSize, factor: Factor) -> Survey {
  claim every suspect in result.suspects {
    suspect.range.to == suspect.costly.to
      and suspect.range.from == max(suspect.costly.from - buffer, 0)
  }

  covered = covered_range(trace, buffer, profile.input_size)
  typical_nanos = typical_cost(profile, covered)
  stretches = costly_bins(profile.nanos, typical_nanos * factor).map(bins => profile.bytes_of(bins))
  suspects = join_near(stretches, buffer).map(costly => Suspect {
    costly,
    range: costly.widened_back(buffer),
    nanos: profile.nanos_in(profile.bins_of(costly)),
  })

  Survey { covered, typical_nanos, suspects }
}

// A fast program may read much of a file before the first sample or after the last, and that part
// is what shows the rest to be slow. But one that failed or was stopped never read its last part.
fn covered_range(trace: Trace, buffer: BufferSize, input_size: Size) -> Range {
  offsets = trace.offsets().filter(offset => offset <= input_size)
  first = offsets.min() else return Range { from: 0, to: 0 }
  last = offsets.max() else panic("there's an offset")
  from = if trace.was_attached { max(first - buffer, 0) } else { 0 }

  // A few buffers more give a program that hung at once something to be compared with.
  to = if trace.ending.is_success() { input_size } else { min(last + 4 * buffer, input_size) }
  Range { from, to }
}

// The median, unless that's too small to have been measured.
fn typical_cost(profile: Profile, covered: Range) -> F64 {
  bins = profile.bins_of(covered)
  costs = profile.nanos[bins.from..bins.to].sorted()
  if costs.is_empty() { return F64(min_excess_nanos) }
  max(F64(costs[(costs.size - 1) / 2]), F64(min_excess_nanos) / F64(costs.size))
}

// Finds the runs of bins whose cost above the threshold adds up to more than noise.
fn costly_bins(nanos: [Nanos], threshold: F64) -> List<Range> {
  var found = List<Range>(), from = 0
  while from < nanos.size {
    var to = from, excess = 0.0, best_excess = 0.0
    for bin in from..nanos.size {
      excess += F64(nanos[bin]) - threshold
      if excess > best_excess {
        best_excess = excess
        to = bin + 1
      }

      if excess <= 0.0 or best_excess - excess > F64(max_dip_nanos) { break }
    }

    if best_excess >= F64(min_excess_nanos) { found.push(Range { from, to }) }
    from = max(to, from + 1)
  }

  found
}

// Joins the stretches that would overlap once they're widened.
fn join_near(stretches: [Range], buffer: BufferSize) -> List<Range> {
  var joined = List<Range>()
  for stretch in stretches {
    if edit joined.last() is some(last) and stretch.from - last.to < buffer {
      last.to = stretch.to
    } else {
      joined.push(stretch)
    }
  }

  joined
}
