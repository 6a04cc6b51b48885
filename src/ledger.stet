// Assigns each measured tick to a range of the input, or to a total of those that have no place.
import ./range { BufferSize, Range }
import ./trace { Position, Samples, Ticks }

pub table Reason | explanation: Str {
  not_open       | "the input wasn't open"
  not_started    | "the input was open, but its offset was still 0"
  jumped         | "the offset went backward or past the end"
  unclear        | "several readers were moving, or the offset was hidden"
}

pub type Place = bytes(Range) | unplaced(Reason)

// Says where the work between two samples was done.
pub fn place(before: Position, after: Position, buffer: BufferSize, input_size: Size) -> Place {
  claim if result is :bytes(range) { range.from < range.to <= input_size }

  // Reading forward always has a place, which is no wider than the read-ahead calls for.
  claim if before is :at(from) and after is :at(to) and from <= to and 0 < to <= input_size {
    result is :bytes(range) and range.to == to and range.from >= from - buffer
  }

  // Wherever the offset was meanwhile, no byte that could have been in the buffer is left out.
  claim if result is :bytes(range) {
    before is :at(from) and after is :at(to) and every offset in from..to + 1 {
      every byte in max(offset - buffer, 0)..offset { range.from <= byte < range.to }
    }
  }

  match (before, after) {
    (:unclear, _) | (_, :unclear) => :unplaced(:unclear)
    (:closed, _) | (_, :closed) => :unplaced(:not_open)
    (:at(from), :at(to)) if to < from or to > input_size => :unplaced(:jumped)
    (_, :at(0)) => :unplaced(:not_started)
    (:at(from), :at(to)) => :bytes(Range { from, to }.widened_back(buffer))
  }
}

pub data Charge { range: Range, ticks: Ticks }

pub type Ledger {
  pub readonly charges: List<Charge> = [],
  // One total for each Reason.
  pub readonly unplaced: [Int; 4] = [0; 4],
}

pub fn Ledger.placed_ticks(self) -> Int { @charges.sum(charge => charge.ticks) }

pub fn Ledger.unplaced_ticks(self) -> Int { @unplaced.sum() }

pub fn Ledger.unplaced_for(self, reason: Reason) -> Int { @unplaced[Int(reason)] }

pub fn Ledger.of(samples: Samples, buffer: BufferSize, input_size: Size) -> Ledger {
  // Every measured tick is assigned, once.
  claim result.charges.sum(charge => charge.ticks) + result.unplaced.sum()
    == (samples.last()?.ticks else 0)
  claim every charge in result.charges { charge.range.from < charge.range.to <= input_size }
  claim every ticks in result.unplaced { ticks >= 0 }

  var ledger = Ledger {}
  var position: Position = :closed, ticks: Ticks = 0

  // Where the work began that hasn't yet added up to a tick.
  var uncharged_from: Size? = none
  for sample in samples {
    spent: Ticks = sample.ticks - ticks
    match place(position, sample.position, buffer, input_size) {
      :unplaced(reason) => {
        ledger.unplaced[Int(reason)] += spent
        uncharged_from = none
      }
      :bytes(range) => {
        from = min(uncharged_from else range.from, range.from)
        if spent == 0 {
          uncharged_from = from
        } else {
          // The first tick also pays for the intervals before this one that showed none. Otherwise
          // a program that mostly waits would seem to do all its work in a few scattered places.
          ledger.charges.push(Charge { range: Range { from, to: range.to }, ticks: 1 })
          if spent > 1 { ledger.charges.push(Charge { range, ticks: spent - 1 }) }
          uncharged_from = none
        }
      }
    }

    position = sample.position
    ticks = sample.ticks
  }

  ledger
}
