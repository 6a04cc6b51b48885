import ./fixtures { profile_of, trace_of }

test "the columns hold all the time and all the bytes" (drawn: List<u8>, count: u8) {
  costs: List<Cost> = drawn.map(cost => Cost(cost))
  memory: List<Size?> = List.filled(drawn.size, none)
  all = columns(
    Profile { measure: :cpu, input_size: drawn.size * 3, bin_size: 3, costs, memory },
    Int(count % 9) + 1,
  )
  expect all.size <= Int(count % 9) + 1
  expect all.sum(column => column.cost) == costs.sum()
  expect all.sum(column => column.bytes.size()) == drawn.size * 3
}

test "a spike is drawn above its suspect" {
  profile = profile_of(trace_of([(0, 0), (12, 12), (44, 12), (54, 20)]), 2, 24)
  marks = [
    Mark { offset: 0, line: 1 },
    Mark { offset: 1, line: 1 },
    Mark { offset: 23, line: 1200 },
  ]
  expect Chart { profile, marks, suspects: [Range { from: 8, to: 12 }] }.text() == """
    Processor time for each 1 B of input
        0.18 s ┤          ██
               │          ██
               │          ██
               │          ██
               │          ██
               │          ██
               │          ██
             0 ┤▄▄▄▄▄▄▄▄▄▄██▄▄▄▄▄▄▄▄
       suspect └────────1111────────────
    Resident memory
      54.0 KiB ┤          ██████████
               │          ██████████
               │          ██████████
             0 ┤████████████████████
           line 1                    1,200

    """
}

expect Chart { profile: profile_of(trace_of([]), 8, 0), marks: [], suspects: [] }.text() == ""
