// Each reading lists a descriptor's number and its offset.
fn positions(readings: [List<(Int, Size)>]) -> List<Position> {
  var follower = Follower.new(), seen = List<Position>()
  process = ProcessId { pid: 7, started: 1 }
  for reading in readings {
    offsets = Map.of(reading, ((number, offset)) => (Descriptor { process, number }, offset))
    seen.push(follower.update(offsets))
  }

  seen
}

test "one descriptor is followed from its opening to its closing" {
  expect positions([[], [(3, 0)], [(3, 8)], [(3, 8)], []])
    == [:closed, :at(0), :at(8), :at(8), :closed]
}

test "descriptors that share an offset are one reader" {
  expect positions([[(0, 8), (3, 8)], [(0, 16), (3, 16)], [(3, 16)]]) == [:at(8), :at(16), :at(16)]
}

test "a descriptor that was left at the end gives way to one that moves" {
  expect positions([[(3, 99)], [(3, 99), (4, 8)], [(3, 99), (4, 8)], [(3, 99), (4, 16)]])
    == [:at(99), :unclear, :at(8), :at(16)]
}

test "readers that move at once have no one position" {
  expect positions([[(3, 8), (4, 50)], [(3, 16), (4, 58)], [(3, 16), (4, 58)]])
    == [:unclear, :unclear, :unclear]
}
