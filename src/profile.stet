// Cost and memory against position, with the input cut into bins of equal size.
import ./ledger { Charge, Ledger }
import ./measure { Measure }
import ./range { BufferSize, Range }
import ./trace { Position, Trace }

// Bins are a fraction of the buffer, which is as finely as anything can be placed. They're larger
// if the input would otherwise need more than `max_bins`.
const bins_per_buffer = 8
const max_bins = 1 << 20

// Nanoseconds of time, or bytes of growth.
pub type Cost = Int where it >= 0

// How many bytes are in a bin.
pub type BinSize = Size where it >= 1

// The bins from number `from` up to, but not including, number `to`. `Profile.bins_of` and
// `Profile.bytes_of` convert between these and a Range of bytes.
pub data Bins { from: Size, to: Size } where from <= to

pub fn Bins.count(self) -> Size { @to - @from }

pub fn Bins.has(self, bin: Int) -> Bool { @from <= bin < @to }

pub data Profile {
  measure: Measure,
  input_size: Size,
  bin_size: BinSize,
  costs: List<Cost>,
  // The most memory that was seen while each bin was being handled, or none if it never was.
  memory: List<Size?>,
  // The cost that's in no bin because the program's position was unclear.
  unclear_cost: Cost = 0,
} where costs.size == memory.size and costs.size == input_size.ceil_div(bin_size)

// A bin's equal share of a charge that touches it, rounded down or up to a nanosecond or a byte.
spec fn share_of(
  charge: Charge,
  measure: Measure,
  bin: Int,
  bin_size: BinSize,
  rounds_up: Bool,
) -> Int {
  first = charge.range.from / bin_size
  last = (charge.range.to - 1) / bin_size
  if not (first <= bin <= last) { return 0 }
  amount = charge.amount * measure.cost_per_unit
  if rounds_up { amount.ceil_div(last - first + 1) } else { amount / (last - first + 1) }
}

spec fn holds_its_shares(
  held: Int,
  charges: [Charge],
  measure: Measure,
  bin: Int,
  bin_size: BinSize,
) -> Bool {
  charges.sum(charge => share_of(charge, measure, bin, bin_size, false))
    <= held
    <= charges.sum(charge => share_of(charge, measure, bin, bin_size, true))
}

pub fn Profile.of(trace: Trace, accounts: Ledger, buffer: BufferSize, input_size: Size) -> Profile {
  proved require every charge in accounts.charges { charge.range.from < charge.range.to }
  claim result.measure == accounts.measure and result.input_size == input_size

  // Spreading neither loses cost nor makes any up.
  claim result.costs.sum()
    == accounts.charges.sum(charge => charge.amount) * accounts.measure.cost_per_unit

  // A charge is shared equally by the bins that it touches, and no other bin gets any of it.
  claim every bin, held in result.costs {
    holds_its_shares(held, accounts.charges, accounts.measure, bin, result.bin_size)
  }

  // Bins are no coarser than they have to be.
  claim result.bin_size == 1
    or result.bin_size * 8 <= buffer
    or (result.bin_size - 1) << 20 < input_size

  measure = accounts.measure
  bin_size = max(max(buffer / bins_per_buffer, input_size.ceil_div(max_bins)), 1)
  var costs = List.filled(input_size.ceil_div(bin_size), Cost(0))
  for at, charge in accounts.charges {
    invariant every bin, held in costs {
      holds_its_shares(held, accounts.charges[..at], measure, bin, bin_size)
    }

    prove charge.range.to.ceil_div(bin_size) == (charge.range.to - 1) / bin_size + 1
    spread(edit costs, bins_touching(charge.range, bin_size), charge.amount * measure.cost_per_unit)
  }

  // Resident memory is plotted where ticks would go, so that it's the same under every measure.
  var memory: List<Size?> = List.filled(costs.size, none), position: Position = :closed
  for sample in trace.samples {
    if ledger.place(position, sample.position, buffer, input_size) is :bytes(range) {
      bins = bins_touching(range, bin_size)
      for edit peak in memory[bins.from..bins.to] { peak = max(peak else 0, sample.memory) }
    }

    position = sample.position
  }

  unclear_cost = accounts.unplaced_for(:unclear) * measure.cost_per_unit
  Profile { measure, input_size, bin_size, costs, memory, unclear_cost }
}

fn bins_touching(bytes: Range, bin_size: BinSize) -> Bins {
  Bins { from: bytes.from / bin_size, to: bytes.to.ceil_div(bin_size) }
}

// Shares the amount equally, and gives what's left over to the first bins.
fn spread(edit costs: List<Cost>, bins: Bins, amount: Cost) {
  require bins.from < bins.to <= costs.size
  claim costs.size == (old costs).size
  claim costs.sum() == (old costs).sum() + amount
  claim every bin in 0..costs.size { bins.has(bin) or costs[bin] == (old costs)[bin] }
  claim every bin in bins.from..bins.to {
    amount / bins.count() <= costs[bin] - (old costs)[bin] <= amount.ceil_div(bins.count())
  }

  spec low = amount / bins.count()
  spec high = amount.ceil_div(bins.count())
  var left = amount
  for bin in bins.from..bins.to {
    invariant low * (bins.to - bin) <= left <= high * (bins.to - bin)

    share = left.ceil_div(bins.to - bin)
    costs[bin] += share
    left -= share
  }
}

pub fn Profile.bins_of(self, bytes: Range) -> Bins { bins_touching(bytes, @bin_size) }

pub fn Profile.bytes_of(self, bins: Bins) -> Range {
  Range { from: min(bins.from * @bin_size, @input_size), to: min(bins.to * @bin_size, @input_size) }
}

pub fn Profile.cost_in(self, bins: Bins) -> Int { @costs[bins.from..bins.to].sum() }

pub fn Profile.peak_memory_in(self, bins: Bins) -> Size? {
  @memory[bins.from..bins.to].filter_map(peak => peak).max()
}
