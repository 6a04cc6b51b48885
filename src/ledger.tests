import ./trace { Sample }

fn samples_of(steps: [(Ticks, Position)]) -> Samples {
  steps.map(((ticks, position)) => Sample { elapsed_ms: 0, ticks, position, memory: 0 })
}

fn charge(from: Size, to: Size, ticks: Ticks) -> Charge {
  Charge { range: Range { from, to }, ticks }
}

test "a stall is charged to the buffer behind the offset" {
  ledger = Ledger.of(samples_of([(0, :at(500)), (40, :at(500))]), 100, 1000)
  expect ledger.charges == [charge(400, 500, 1), charge(400, 500, 39)]
}

test "a tick pays for the intervals before it that showed none, but a stall doesn't" {
  samples = samples_of([(0, :at(200)), (0, :at(400)), (0, :at(700)), (9, :at(700))])
  expect Ledger.of(samples, 100, 1000).charges == [charge(100, 700, 1), charge(600, 700, 8)]
}

test "each kind of tick that has no place goes to its own total" {
  samples = samples_of([
    (3, :at(0)),
    (5, :at(0)),
    (6, :at(900)),
    (10, :at(100)),
    (18, :at(1001)),
    (34, :unclear),
    (35, :closed),
    (99, :closed),
  ])

  ledger = Ledger.of(samples, 100, 1000)
  expect ledger.charges == [charge(0, 900, 1)]
  expect Reason.all.map(reason => ledger.unplaced_for(reason)) == [67, 2, 12, 17]
}

test "the ticks on both sides of a presumed position are those of several readers" {
  samples = samples_of([(0, :at(100)), (2, :presumed(200)), (7, :presumed(200)), (8, :at(300))])
  expect Ledger.of(samples, 100, 1000).unplaced_for(:unclear) == 8
}

test "no samples, and an empty input" {
  expect Ledger.of([], 1, 0).placed_ticks() == 0
  expect Ledger.of(samples_of([(2, :at(0)), (7, :at(0))]), 1, 0).unplaced_ticks() == 7
}

// Each step of the reader handles one byte for some ticks, and may be followed by a sample.
test "a simulated reader's slow byte is charged within a range that holds it" (
  steps: List<(u8, Bool)>,
  buffer_less_one: u8,
) {
  buffer = Int(buffer_less_one % 8) + 1
  var taken: List<(Ticks, Position)> = [(0, :at(0))], ticks = 0
  for byte, (cost, is_sampled) in steps {
    ticks += Int(cost)
    if is_sampled or byte == steps.size - 1 {
      taken.push((ticks, :at(min((byte + 1).round_up(buffer), steps.size))))
    }
  }

  ledger = Ledger.of(samples_of(taken), buffer, steps.size)
  expect ledger.placed_ticks() == ticks
  for byte, (cost, _) in steps {
    expect ledger.charges.filter(c => c.range.has(byte)).sum(c => c.ticks) >= Int(cost)
  }
}
