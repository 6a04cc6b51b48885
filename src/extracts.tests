import ./profile { Cost }

fn part(costs: List<Cost>, from: Size, to: Size, limit: Size) -> Range {
  memory: List<Size?> = List.filled(costs.size, none)
  profile = Profile { measure: :cpu, input_size: costs.size * 10, bin_size: 10, costs, memory }
  costliest_part(profile, Range { from, to }, limit)
}

expect part([0, 1, 1, 9, 9, 1], 5, 60, 55) == Range { from: 5, to: 60 }
expect part([0, 1, 1, 9, 9, 1], 5, 60, 25) == Range { from: 30, to: 50 }
expect part([0, 0, 0, 9, 0, 0], 0, 60, 30) == Range { from: 10, to: 40 }
expect part([9, 1, 1], 5, 30, 1) == Range { from: 5, to: 10 }

test "no other part of its size costs more than the costliest part" (drawn: List<u8>, limit: u8) {
  costs: List<Cost> = [0, 0, 0] + drawn.map(cost => Cost(cost))
  width = Int(limit % 3) + 1
  chosen = part(costs, 0, costs.size * 10, width * 10)
  expect chosen.size() == width * 10
  for start in 0..=costs.size - width {
    expect costs[start..start + width].sum() <= costs[chosen.from / 10..chosen.to / 10].sum()
  }
}

expect file_name(1, "data/2026.readings.csv") == "extract-1.csv"
expect file_name(2, "data.d/readings") == "extract-2"
expect file_name(3, "readings.a b") == "extract-3"
expect combined_file_name("data/2026.readings.csv") == "extract-all.csv"
expect combined_file_name("data.d/readings") == "extract-all"
