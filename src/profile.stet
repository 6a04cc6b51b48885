// Cost and memory against position, with the input cut into bins of equal size.
import ./ledger { Ledger }
import ./range { BufferSize, Range }
import ./trace { Nanos, Position, Trace, nanos_per_tick }

// Bins are a fraction of the buffer, which is as finely as anything can be placed. They're larger
// if the input would otherwise need more than `max_bins`.
const bins_per_buffer = 8
const max_bins = 1 << 20

pub type BinSize = Size where it >= 1

pub data Profile {
  input_size: Size,
  bin_size: BinSize,
  // The processor time in each bin.
  nanos: List<Nanos>,
  // The most memory that was seen while each bin was being handled, or none if it never was.
  memory: List<Size?>,
} where nanos.size == memory.size

pub fn Profile.of(trace: Trace, accounts: Ledger, buffer: BufferSize, input_size: Size) -> Profile {
  // Spreading neither loses time nor makes any up.
  claim result.nanos.sum() == accounts.charges.sum(charge => charge.ticks) * nanos_per_tick

  bin_size = max(max(buffer / bins_per_buffer, input_size.ceil_div(max_bins)), 1)
  var nanos = List.filled(input_size.ceil_div(bin_size), Nanos(0))
  for charge in accounts.charges {
    spread(edit nanos, bins_touching(charge.range, bin_size), charge.ticks * nanos_per_tick)
  }

  var memory: List<Size?> = List.filled(nanos.size, none), position: Position = :closed
  for sample in trace.samples {
    if ledger.place(position, sample.position, buffer, input_size) is :bytes(range) {
      bins = bins_touching(range, bin_size)
      for edit peak in memory[bins.from..bins.to] { peak = max(peak else 0, sample.memory) }
    }

    position = sample.position
  }

  Profile { input_size, bin_size, nanos, memory }
}

fn bins_touching(bytes: Range, bin_size: BinSize) -> Range {
  Range { from: bytes.from / bin_size, to: bytes.to.ceil_div(bin_size) }
}

// Shares the amount equally, and gives what's left over to the first bins.
fn spread(edit nanos: List<Nanos>, bins: Range, amount: Nanos) {
  require bins.from < bins.to <= nanos.size
  claim nanos.size == (old nanos).size
  claim nanos.sum() == (old nanos).sum() + amount
  claim every bin in 0..nanos.size { bins.has(bin) or nanos[bin] == (old nanos)[bin] }

  var left = amount
  for bin in bins.from..bins.to {
    share = left.ceil_div(bins.to - bin)
    nanos[bin] += share
    left -= share
  }
}

pub fn Profile.bins_of(self, bytes: Range) -> Range { bins_touching(bytes, @bin_size) }

pub fn Profile.bytes_of(self, bins: Range) -> Range {
  Range { from: min(bins.from * @bin_size, @input_size), to: min(bins.to * @bin_size, @input_size) }
}

pub fn Profile.nanos_in(self, bins: Range) -> Int { @nanos[bins.from..bins.to].sum() }

pub fn Profile.peak_memory_in(self, bins: Range) -> Size? {
  @memory[bins.from..bins.to].filter_map(peak => peak).max()
}
