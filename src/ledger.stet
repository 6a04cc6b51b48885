// Assigns each measured tick to a range of the input, or to a total of those that have no place.
import ./range { BufferSize, Range }
import ./trace { Position, Sample, Samples, Ticks }

pub table Reason | explanation: Str {
  not_open       | "the input wasn't open"
  not_started    | "the input was open, but its offset was still 0"
  jumped         | "the offset went backward or past the end"
  unclear        | "several readers were moving, or the offset was hidden"
}

pub type Place = bytes(Range) | unplaced(Reason)

// Why the work between two positions has no place, or none if the program was reading forward.
spec fn why_unplaced(before: Position, after: Position, input_size: Int) -> Reason? {
  if before is :unclear | :presumed(_) or after is :unclear | :presumed(_) { return :unclear }
  :at(from) = before else return :not_open
  :at(to) = after else return :not_open
  if not (from <= to <= input_size) { return :jumped }
  if to == 0 { :not_started } else { none }
}

// Says where the work between two samples was done.
pub fn place(before: Position, after: Position, buffer: BufferSize, input_size: Size) -> Place {
  claim if result is :bytes(range) { range.from < range.to <= input_size }
  claim if result is :unplaced(reason) { why_unplaced(before, after, input_size) == reason }

  // Reading forward always has a place, which is no wider than the read-ahead calls for.
  claim if before is :at(from) and after is :at(to) and from <= to and 0 < to <= input_size {
    result is :bytes(range) and range.to == to and range.from >= from - buffer
  }

  // Wherever the offset was meanwhile, no byte that could have been in the buffer is left out.
  claim if result is :bytes(range) {
    before is :at(from) and after is :at(to) and every offset in from..to + 1 {
      every byte in max(offset - buffer, 0)..offset { range.from <= byte < range.to }
    }
  }

  match (before, after) {
    (:unclear | :presumed(_), _) | (_, :unclear | :presumed(_)) => :unplaced(:unclear)
    (:closed, _) | (_, :closed) => :unplaced(:not_open)
    (:at(from), :at(to)) if to < from or to > input_size => :unplaced(:jumped)
    (_, :at(0)) => :unplaced(:not_started)
    (:at(from), :at(to)) => :bytes(Range { from, to }.widened_back(buffer))
  }
}

pub data Charge { range: Range, ticks: Ticks }

pub type Ledger {
  pub readonly charges: List<Charge> = [],
  // One total for each Reason.
  pub readonly unplaced: [Int; 4] = [0; 4],
}

pub fn Ledger.placed_ticks(self) -> Int { @charges.sum(charge => charge.ticks) }

pub fn Ledger.unplaced_ticks(self) -> Int { @unplaced.sum() }

pub fn Ledger.unplaced_for(self, reason: Reason) -> Int { @unplaced[Int(reason)] }

// The time up to a sample from the one before it, or from when the watch began.
spec data Interval { before: Position, after: Position, ticks: Int }

spec fn interval(samples: [Sample], index: Int) -> Interval {
  now = samples.get(index) else return Interval { before: :closed, after: :closed, ticks: 0 }
  then = samples.get(index - 1)
    else return Interval { before: :closed, after: now.position, ticks: now.ticks }
  Interval { before: then.position, after: now.position, ticks: now.ticks - then.ticks }
}

spec fn Interval.reason(self, input_size: Int) -> Reason? {
  why_unplaced(@before, @after, input_size)
}

// The bytes that an interval with a place may have been spent on are from `start` up to `end`.
spec fn Interval.start(self, buffer: Int) -> Int {
  if @before is :at(offset) { max(offset - buffer, 0) } else { 0 }
}

spec fn Interval.end(self) -> Int {
  if @after is :at(offset) { offset } else { 0 }
}

// An interval's start, or that of the placed intervals just before it that showed no tick.
spec fn first_tick_start(samples: [Sample], index: Int, buffer: Int, input_size: Int) -> Int {
  previous = interval(samples, index - 1)
  if index > 0 and previous.ticks == 0 and previous.reason(input_size) is none {
    first_tick_start(samples, index - 1, buffer, input_size)
  } else {
    interval(samples, index).start(buffer)
  }
}

// The charges for the first `count` intervals, each as (from, to, ticks).
spec fn charges_due(
  samples: [Sample],
  count: Int,
  buffer: Int,
  input_size: Int,
) -> [(Int, Int, Int)] {
  if count <= 0 { return [] }
  earlier = charges_due(samples, count - 1, buffer, input_size)
  last = interval(samples, count - 1)
  if last.ticks == 0 or last.reason(input_size) is not none { return earlier }
  first_tick = (first_tick_start(samples, count - 1, buffer, input_size), last.end(), 1)
  if last.ticks == 1 { return earlier + [first_tick] }
  earlier + [first_tick, (last.start(buffer), last.end(), last.ticks - 1)]
}

spec fn unplaced_due(samples: [Sample], count: Int, reason: Reason, input_size: Int) -> Int {
  range_list(0, count).sum(index => {
    each = interval(samples, index)
    if each.reason(input_size) == reason { each.ticks } else { 0 }
  })
}

// The ticks of the intervals in which the byte was read, or may still have been in the buffer.
spec fn ticks_near(samples: [Sample], count: Int, byte: Int, buffer: Int, input_size: Int) -> Int {
  range_list(0, count).sum(index => {
    each = interval(samples, index)
    if each.before is :at(from)
        and each.after is :at(to)
        and from <= to <= input_size
        and from - buffer <= byte < to {
      each.ticks
    } else {
      0
    }
  })
}

spec fn ticks_over(charges: [Charge], byte: Int) -> Int {
  charges.sum(charge => if charge.range.from <= byte < charge.range.to { charge.ticks } else { 0 })
}

spec fn as_triples(charges: [Charge]) -> [(Int, Int, Int)] {
  charges.map(charge => (Int(charge.range.from), Int(charge.range.to), Int(charge.ticks)))
}

pub fn Ledger.of(samples: Samples, buffer: BufferSize, input_size: Size) -> Ledger {
  // Every measured tick is assigned, once.
  claim result.charges.sum(charge => charge.ticks) + result.unplaced.sum()
    == (samples.last()?.ticks else 0)
  claim every charge in result.charges { charge.range.from < charge.range.to <= input_size }
  claim every ticks in result.unplaced { ticks >= 0 }

  // Each interval's ticks go to its own range, or to the total for its own reason.
  claim as_triples(result.charges) == charges_due(samples, samples.size, buffer, input_size)
  claim every reason: Reason {
    result.unplaced[Int(reason)] == unplaced_due(samples, samples.size, reason, input_size)
  }

  // However slow a byte was, its time isn't blamed only on others.
  claim every byte in 0..input_size {
    ticks_over(result.charges, byte) >= ticks_near(samples, samples.size, byte, buffer, input_size)
  }

  var ledger = Ledger {}
  var position: Position = :closed, ticks: Ticks = 0

  // Where the work began that hasn't yet added up to a tick.
  var uncharged_from: Size? = none
  for at, sample in samples {
    invariant position == (if at == 0 { :closed } else { samples[at - 1].position })
    invariant ticks == (if at == 0 { 0 } else { samples[at - 1].ticks })
    invariant (uncharged_from is not none)
      == (at > 0
        and interval(samples, at - 1).ticks == 0
        and interval(samples, at - 1).reason(input_size) is none)
    invariant if uncharged_from is some(from) {
      from == first_tick_start(samples, at - 1, buffer, input_size)
        and position is :at(offset)
        and from <= max(offset - buffer, 0)
    }

    invariant as_triples(ledger.charges) == charges_due(samples, at, buffer, input_size)
    invariant every reason: Reason {
      ledger.unplaced[Int(reason)] == unplaced_due(samples, at, reason, input_size)
    }

    invariant every byte in 0..input_size {
      ticks_over(ledger.charges, byte) >= ticks_near(samples, at, byte, buffer, input_size)
    }

    spent: Ticks = sample.ticks - ticks
    match place(position, sample.position, buffer, input_size) {
      :unplaced(reason) => {
        ledger.unplaced[Int(reason)] += spent
        uncharged_from = none
      }
      :bytes(range) => {
        from = min(uncharged_from else range.from, range.from)
        if spent == 0 {
          uncharged_from = from
        } else {
          // The first tick also pays for the intervals before this one that showed none. Otherwise
          // a program that mostly waits would seem to do all its work in a few scattered places.
          ledger.charges.push(Charge { range: Range { from, to: range.to }, ticks: 1 })
          if spent > 1 { ledger.charges.push(Charge { range, ticks: spent - 1 }) }
          uncharged_from = none
        }
      }
    }

    position = sample.position
    ticks = sample.ticks
  }

  ledger
}
