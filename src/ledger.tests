import ./trace { Sample, Ticks, add_sample }

fn samples_of(steps: [(Ticks, Position)]) -> Samples {
  steps.map(((ticks, position)) => Sample { elapsed_ms: 0, ticks, position, memory: 0 })
}

fn charge(from: Size, to: Size, amount: Size) -> Charge {
  Charge { range: Range { from, to }, amount }
}

test "a stall is charged to the buffer behind the offset" {
  ledger = Ledger.of(samples_of([(0, :at(500)), (40, :at(500))]), :cpu, 100, 1000)
  expect ledger.charges == [charge(400, 500, 1), charge(400, 500, 39)]
}

test "a tick pays for the intervals before it that showed none, but a stall doesn't" {
  samples = samples_of([(0, :at(200)), (0, :at(400)), (0, :at(700)), (9, :at(700))])
  expect Ledger.of(samples, :cpu, 100, 1000).charges == [charge(100, 700, 1), charge(600, 700, 8)]
}

test "each kind of tick that has no place goes to its own total" {
  samples = samples_of([
    (3, :at(0)),
    (5, :at(0)),
    (6, :at(900)),
    (10, :at(100)),
    (18, :at(1001)),
    (34, :unclear),
    (35, :closed),
    (99, :closed),
  ])

  ledger = Ledger.of(samples, :cpu, 100, 1000)
  expect ledger.charges == [charge(0, 900, 1)]
  expect Reason.all.map(reason => ledger.unplaced_for(reason)) == [67, 2, 12, 17]
}

test "the ticks on both sides of a presumed position are those of several readers" {
  samples = samples_of([(0, :at(100)), (2, :presumed(200)), (7, :presumed(200)), (8, :at(300))])
  expect Ledger.of(samples, :cpu, 100, 1000).unplaced_for(:unclear) == 8
}

test "no samples, and an empty input" {
  expect Ledger.of([], :cpu, 1, 0).placed_total() == 0
  expect Ledger.of(samples_of([(2, :at(0)), (7, :at(0))]), :cpu, 1, 0).unplaced_total() == 7
}

// Each step of the reader handles one byte for some ticks, and may be followed by a sample.
test "a simulated reader's slow byte is charged within a range that holds it" (
  steps: List<(u8, Bool)>,
  buffer_less_one: u8,
) {
  buffer = Int(buffer_less_one % 8) + 1
  var taken: List<(Ticks, Position)> = [(0, :at(0))], ticks = 0
  for byte, (cost, is_sampled) in steps {
    ticks += Int(cost)
    if is_sampled or byte == steps.size - 1 {
      taken.push((ticks, :at(min((byte + 1).round_up(buffer), steps.size))))
    }
  }

  ledger = Ledger.of(samples_of(taken), :cpu, buffer, steps.size)
  expect ledger.placed_total() == ticks
  for byte, (cost, _) in steps {
    expect ledger.charges.filter(c => c.range.has(byte)).sum(c => c.amount) >= Int(cost)
  }
}

// Each step is the clock, the resident memory and the position.
fn idle_samples(steps: [(Size, Size, Position)]) -> Samples {
  steps.map(((elapsed_ms, memory, position)) => Sample { elapsed_ms, ticks: 0, position, memory })
}

test "milliseconds count from when the watch began, and aren't shared with earlier intervals" {
  samples =
    idle_samples([(7, 0, :at(200)), (7, 0, :at(400)), (27, 0, :at(700)), (927, 0, :at(700))])
  ledger = Ledger.of(samples, :clock, 100, 1000)
  expect ledger.charges == [charge(300, 700, 20), charge(600, 700, 900)]
  expect ledger.unplaced_for(:not_open) == 7 and ledger.unplaced_total() == 7
}

test "what's held at first isn't growth, a fall is free, and a rise after it counts in full" {
  samples = idle_samples([
    (0, 500, :at(100)),
    (0, 500, :at(200)),
    (0, 530, :at(300)),
    (0, 400, :at(400)),
    (0, 450, :at(500)),
    (0, 459, :closed),
  ])

  ledger = Ledger.of(samples, :memory, 100, 1000)
  expect ledger.charges == [charge(100, 300, 30), charge(300, 500, 50)]
  expect ledger.unplaced_for(:not_open) == 9 and ledger.unplaced_total() == 9
  expect Measure.memory.total(samples) == 89
}

test "the other measures are unplaced for the same reasons as ticks" (steps: List<(u8, Position)>) {
  var samples = List<Sample>(), total = 0
  for (amount, position) in [(u8(0), Position.closed)] + steps {
    total += Int(amount)
    samples.push(Sample { elapsed_ms: total, ticks: total, position, memory: total })
  }

  ledger = Ledger.of(samples, each(:clock, :memory), 100, 1000)
  expect ledger.unplaced == Ledger.of(samples, :cpu, 100, 1000).unplaced
  expect ledger.placed_total() + ledger.unplaced_total() == total
}

data Reading { ticks: u8, ms: u8, moves: Bool, has_rival: Bool }

// What a ledger says, however its charges are split.
fn totals(samples: Samples, measure: Measure) -> (Map<(Size, Size), Int>, [Int; 4]) {
  ledger = Ledger.of(samples, measure, 10, 1 << 40)
  var by_range = Map<(Size, Size), Int>()
  for each in ledger.charges {
    by_range.get_or_insert((each.range.from, each.range.to), 0) += each.amount
  }

  (by_range, ledger.unplaced)
}

test "the samples that are kept place a wait as all would, and ticks as if nobody had waited" (
  readings: List<Reading>,
) {
  var all = List<Sample>(), kept = copy all, without_waits = copy all
  var ticks = 0, elapsed_ms = 0, offset = 0
  for reading in readings {
    ticks += Int(reading.ticks % 3)
    elapsed_ms += Int(reading.ms)
    if reading.moves { offset += 10 }
    plain = Sample { elapsed_ms, ticks, position: :at(offset), memory: 0 }
    sample = Sample {
      ..plain,
      waiting_position: if reading.has_rival { :presumed(offset) } else { none },
    }

    all.push(sample)
    add_sample(edit kept, sample)
    add_sample(edit without_waits, plain)
  }

  expect totals(kept, :clock) == totals(all, :clock)
  expect totals(kept, :cpu) == totals(without_waits, :cpu)
}
