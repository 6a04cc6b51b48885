// Assigns each measured tick, millisecond or byte of growth to a range of the input, or to a total
// of those that have no place.
import ./measure { Measure, rise_to }
import ./range { BufferSize, Range }
import ./trace { Position, Sample, Samples }

pub table Reason | explanation: Str {
  not_open       | "the input wasn't open"
  not_started    | "the input was open, but its offset was still 0"
  jumped         | "the offset went backward or past the end"
  unclear        | "several readers were moving, or the offset was hidden"
}

pub type Place = bytes(Range) | unplaced(Reason)

// Why the work between two positions has no place, or none if the program was reading forward.
spec fn why_unplaced(before: Position, after: Position, input_size: Int) -> Reason? {
  if before is :unclear | :presumed(_) or after is :unclear | :presumed(_) { return :unclear }
  :at(from) = before else return :not_open
  :at(to) = after else return :not_open
  if not (from <= to <= input_size) { return :jumped }
  if to == 0 { :not_started } else { none }
}

// Says where the work between two samples was done.
pub fn place(before: Position, after: Position, buffer: BufferSize, input_size: Size) -> Place {
  claim if result is :bytes(range) { range.from < range.to <= input_size }
  claim if result is :unplaced(reason) { why_unplaced(before, after, input_size) == reason }

  // Reading forward always has a place, which is no wider than the read-ahead calls for.
  claim if before is :at(from) and after is :at(to) and from <= to and 0 < to <= input_size {
    result is :bytes(range) and range.to == to and range.from >= from - buffer
  }

  // Wherever the offset was meanwhile, no byte that could have been in the buffer is left out.
  claim if result is :bytes(range) {
    before is :at(from) and after is :at(to) and every offset in from..to + 1 {
      every byte in max(offset - buffer, 0)..offset { range.from <= byte < range.to }
    }
  }

  match (before, after) {
    (:unclear | :presumed(_), _) | (_, :unclear | :presumed(_)) => :unplaced(:unclear)
    (:closed, _) | (_, :closed) => :unplaced(:not_open)
    (:at(from), :at(to)) if to < from or to > input_size => :unplaced(:jumped)
    (_, :at(0)) => :unplaced(:not_started)
    (:at(from), :at(to)) => :bytes(Range { from, to }.widened_back(buffer))
  }
}

pub data Charge { range: Range, amount: Size }

// Its amounts are in the measure's unit.
pub type Ledger {
  pub readonly measure: Measure,
  pub readonly charges: List<Charge> = [],
  // One total for each Reason.
  pub readonly unplaced: [Int; 4] = [0; 4],
}

pub fn Ledger.placed_total(self) -> Int { @charges.sum(charge => charge.amount) }

pub fn Ledger.unplaced_total(self) -> Int { @unplaced.sum() }

pub fn Ledger.unplaced_for(self, reason: Reason) -> Int { @unplaced[Int(reason)] }

// The time up to a sample from the one before it, or from when the watch began.
spec data Interval { before: Position, after: Position, amount: Int }

spec fn position_at(samples: [Sample], measure: Measure, index: Int) -> Position {
  sample = samples.get(index) else return :closed
  if measure is not :cpu and sample.waiting_position is some(other) {
    other
  } else {
    sample.position
  }
}

spec fn interval(samples: [Sample], measure: Measure, index: Int) -> Interval {
  now = samples.get(index) else return Interval { before: :closed, after: :closed, amount: 0 }
  then = samples.get(index - 1)
  amount = match measure {
    :cpu => now.ticks - (then?.ticks else 0)
    :clock => now.elapsed_ms - (then?.elapsed_ms else 0)
    :memory => rise_to(samples, index)
  }

  Interval {
    before: position_at(samples, measure, index - 1),
    after: position_at(samples, measure, index),
    amount,
  }
}

spec fn Interval.reason(self, input_size: Int) -> Reason? {
  why_unplaced(@before, @after, input_size)
}

// The bytes that an interval with a place may have been spent on are from `start` up to `end`.
spec fn Interval.start(self, buffer: Int) -> Int {
  if @before is :at(offset) { max(offset - buffer, 0) } else { 0 }
}

spec fn Interval.end(self) -> Int {
  if @after is :at(offset) { offset } else { 0 }
}

// An interval's start, or that of the placed intervals just before it that showed no tick.
spec fn first_tick_start(samples: [Sample], index: Int, buffer: Int, input_size: Int) -> Int {
  previous = interval(samples, :cpu, index - 1)
  if index > 0 and previous.amount == 0 and previous.reason(input_size) is none {
    first_tick_start(samples, index - 1, buffer, input_size)
  } else {
    interval(samples, :cpu, index).start(buffer)
  }
}

// The charges for the first `count` intervals, each as (from, to, amount).
spec fn charges_due(
  samples: [Sample],
  measure: Measure,
  count: Int,
  buffer: Int,
  input_size: Int,
) -> [(Int, Int, Int)] {
  if count <= 0 { return [] }
  earlier = charges_due(samples, measure, count - 1, buffer, input_size)
  last = interval(samples, measure, count - 1)
  if last.amount == 0 or last.reason(input_size) is not none { return earlier }
  if measure is not :cpu {
    return earlier + [(last.start(buffer), last.end(), last.amount)]
  }

  first_tick = (first_tick_start(samples, count - 1, buffer, input_size), last.end(), 1)
  if last.amount == 1 { return earlier + [first_tick] }
  earlier + [first_tick, (last.start(buffer), last.end(), last.amount - 1)]
}

spec fn unplaced_due(
  samples: [Sample],
  measure: Measure,
  count: Int,
  reason: Reason,
  input_size: Int,
) -> Int {
  range_list(0, count).sum(index => {
    each = interval(samples, measure, index)
    if each.reason(input_size) == reason { each.amount } else { 0 }
  })
}

// The amounts of the intervals in which the byte was read, or may still have been in the buffer.
spec fn spent_near(
  samples: [Sample],
  measure: Measure,
  count: Int,
  byte: Int,
  buffer: Int,
  input_size: Int,
) -> Int {
  range_list(0, count).sum(index => {
    each = interval(samples, measure, index)
    if each.before is :at(from)
        and each.after is :at(to)
        and from <= to <= input_size
        and from - buffer <= byte < to {
      each.amount
    } else {
      0
    }
  })
}

spec fn charged_over(charges: [Charge], byte: Int) -> Int {
  charges.sum(charge => if charge.range.from <= byte < charge.range.to { charge.amount } else { 0 })
}

spec fn as_triples(charges: [Charge]) -> [(Int, Int, Int)] {
  charges.map(charge => (Int(charge.range.from), Int(charge.range.to), Int(charge.amount)))
}

pub fn Ledger.of(
  samples: Samples,
  measure: Measure,
  buffer: BufferSize,
  input_size: Size,
) -> Ledger {
  claim result.measure == measure

  // All that was measured is assigned, once.
  claim result.charges.sum(charge => charge.amount) + result.unplaced.sum()
    == measure.total_due(samples, samples.size)
  claim every charge in result.charges { charge.range.from < charge.range.to <= input_size }
  claim every total in result.unplaced { total >= 0 }

  // Each interval's amount goes to its own range, or to the total for its own reason.
  claim as_triples(result.charges)
    == charges_due(samples, measure, samples.size, buffer, input_size)
  claim every reason: Reason {
    result.unplaced[Int(reason)] == unplaced_due(samples, measure, samples.size, reason, input_size)
  }

  // However costly a byte was, its cost isn't blamed only on others.
  claim every byte in 0..input_size {
    charged_over(result.charges, byte)
      >= spent_near(samples, measure, samples.size, byte, buffer, input_size)
  }

  var ledger = Ledger { measure }
  var previous: Sample? = none, position: Position = :closed

  // Where the work began that hasn't yet added up to a tick.
  var uncharged_from: Size? = none
  for at, sample in samples {
    invariant previous == samples.get(at - 1)
    invariant position == position_at(samples, measure, at - 1)
    invariant ledger.charges.sum(charge => charge.amount) + ledger.unplaced.sum()
      == measure.total_due(samples, at)
    invariant (uncharged_from is not none)
      == (measure is :cpu
        and at > 0
        and interval(samples, measure, at - 1).amount == 0
        and interval(samples, measure, at - 1).reason(input_size) is none)
    invariant if uncharged_from is some(from) {
      from == first_tick_start(samples, at - 1, buffer, input_size)
        and position is :at(offset)
        and from <= max(offset - buffer, 0)
    }

    invariant as_triples(ledger.charges) == charges_due(samples, measure, at, buffer, input_size)
    invariant every reason: Reason {
      ledger.unplaced[Int(reason)] == unplaced_due(samples, measure, at, reason, input_size)
    }

    invariant every byte in 0..input_size {
      charged_over(ledger.charges, byte)
        >= spent_near(samples, measure, at, byte, buffer, input_size)
    }

    spent = measure.spent(previous, sample)
    match place(position, measure.position(sample), buffer, input_size) {
      :unplaced(reason) => {
        ledger.unplaced[Int(reason)] += spent
        uncharged_from = none
      }
      :bytes(range) if measure is not :cpu => {
        if spent > 0 { ledger.charges.push(Charge { range, amount: spent }) }
      }
      :bytes(range) => {
        from = min(uncharged_from else range.from, range.from)
        if spent == 0 {
          uncharged_from = from
        } else {
          // The first tick also pays for the intervals before this one that showed none. Otherwise
          // a program that mostly waits would seem to do all its work in a few scattered places.
          ledger.charges.push(Charge { range: Range { from, to: range.to }, amount: 1 })
          if spent > 1 { ledger.charges.push(Charge { range, amount: spent - 1 }) }
          uncharged_from = none
        }
      }
    }

    previous = sample
    position = measure.position(sample)
  }

  ledger
}
