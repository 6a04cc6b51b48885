// Each reading lists a descriptor's number and its offset.
fn positions(readings: [List<(Int, Size)>]) -> List<Position> {
  var follower = Follower.new(), seen = List<Position>()
  process = ProcessId { pid: 7, started: 1 }
  for reading in readings {
    offsets = Map.of(reading, ((number, offset)) => (Descriptor { process, number }, offset))
    seen.push(follower.update(offsets, Set.of([process])))
  }

  seen
}

test "one descriptor is followed from its opening to its closing" {
  expect positions([[], [(3, 0)], [(3, 8)], [(3, 8)], []])
    == [:closed, :at(0), :at(8), :at(8), :closed]
}

test "descriptors that share an offset are one reader" {
  expect positions([[(0, 8), (3, 8)], [(0, 16), (3, 16)], [(3, 16)]]) == [:at(8), :at(16), :at(16)]
}

test "a descriptor that was left at the end gives way to one that moves, which is only presumed" {
  expect positions([[(3, 99)], [(3, 99), (4, 8)], [(3, 99), (4, 8)], [(3, 99), (4, 16)]])
    == [:at(99), :unclear, :presumed(8), :presumed(16)]
}

test "a descriptor that's still at 0, or has been closed, is no second reader" {
  expect positions([[(3, 0), (4, 8)], [(3, 0), (4, 16)]]) == [:at(8), :at(16)]
  expect positions([[(3, 99)], [(3, 99), (4, 8)], [(3, 99), (4, 16)], [(4, 24)]]).last() == :at(24)
}

test "an idle process's descriptors don't cast doubt on a busy one's" {
  var offsets: Offsets =
    Map.of([8, 99], number => (Descriptor { ..descriptor_of(0), number }, number))
  var follower = Follower.new(), seen = List<Position>()
  for offset in [100, 200, 300] {
    offsets[descriptor_of(1)] = offset
    seen.push(follower.update(offsets, Set.of([descriptor_of(1).process])))
  }

  expect seen == [:unclear, :at(200), :at(300)]
}

test "an idle process's descriptors cast doubt on a wait, until they're closed" {
  (idle, reader) = (descriptor_of(0), descriptor_of(1))
  var offsets: Offsets = Map.of_pairs([(idle, Size(100)), (reader, Size(100))])
  var follower = Follower.new()
  expect follower.update(offsets, Set()) == :at(100) and follower.waiting_position() is none

  offsets[reader] = 200
  expect follower.update(offsets, Set()) == :at(200)
  expect follower.waiting_position() == :presumed(200)

  // The next tick may still be the closer's, but a wait from here on can't be.
  offsets.retain((descriptor, _) => descriptor == reader)
  for _ in 0..2 {
    expect follower.update(offsets, Set()) == :presumed(200)
    expect follower.waiting_position() == :at(200)
  }
}

test "a descriptor that's still at 0 casts no doubt on a wait" {
  var follower = Follower.new()
  offsets: Offsets = Map.of([0, 1], worker => (descriptor_of(worker), 100 * worker))
  expect follower.update(offsets, Set()) == :at(100) and follower.waiting_position() is none
}

test "a stall beside an old descriptor is one position, even if only some samples show a tick" {
  old_one = Descriptor { ..descriptor_of(0), number: 4 }
  var offsets: Offsets = Map.of_pairs([(old_one, Size(99))])
  var follower = Follower.new()
  busy = Set.of([old_one.process])
  _ = follower.update(offsets, busy)
  offsets[descriptor_of(0)] = 8
  _ = follower.update(offsets, busy)
  for is_busy in [true, false, false, true] {
    expect follower.update(offsets, if is_busy { busy } else { Set() }) == :presumed(8)
  }
}

test "readers that move at once have no one position" {
  expect positions([[(3, 8), (4, 50)], [(3, 16), (4, 58)], [(3, 16), (4, 58)]])
    == [:unclear, :unclear, :unclear]
}

// Before each descriptor is looked at, the reader moves on by the next of `reads`. Descriptor 0 is
// apart from the rest, and has been left behind.
test "descriptors that share an offset are seen at one that it had, however it moves meanwhile" (
  reads: List<u8>,
  sharers: u8,
) {
  process = ProcessId { pid: 7, started: 1 }
  var offset: Size = 100, looks = 0
  seen = snapshot(() => {
    var offsets: Offsets = Map.of_pairs([(Descriptor { process, number: 0 }, Size(8))])
    for number in 1..=Int(sharers % 4) + 1 {
      offset += Int(reads.get(looks) else 0)
      looks += 1
      offsets[Descriptor { process, number }] = offset
    }

    offsets
  }).values()

  expect seen.size == Int(sharers % 4) + 2 and seen[0] == 8
  expect seen[1..].all(each => each == seen[1]) and 100 <= seen[1] <= offset
}

type Worker = Int where 0 <= it <= 2
type Step = read(Worker) | stall(Worker) | close(Worker) | sample

fn descriptor_of(worker: Int) -> Descriptor {
  Descriptor { process: ProcessId { pid: worker, started: 1 }, number: 3 }
}

// Each worker has its own third of the input. A step that uses ticks makes it busy.
test "ticks are only placed where the worker that used them was, and a lone stall is placed" (
  steps: List<Step>,
) {
  var offsets: Offsets = Map.of([0, 1, 2], worker => (descriptor_of(worker), 1000 * worker + 8))
  var follower = Follower.new(), busy = Set<ProcessId>()
  var earlier = copy offsets, before = follower.update(offsets, busy)
  for step in steps + [:sample] {
    if step is :read(worker) | :stall(worker) and offsets.has(descriptor_of(worker)) {
      busy.add(descriptor_of(worker).process)
      if step is :read(_) { offsets[descriptor_of(worker)] += 8 }
    }

    if step is :close(worker) and not busy.has(descriptor_of(worker).process) {
      offsets.retain((descriptor, _) => descriptor != descriptor_of(worker))
    }

    if step is not :sample { continue }
    after = follower.update(offsets, busy)
    for descriptor, offset in offsets {
      if busy.has(descriptor.process) and before is :at(from) and after is :at(to) {
        expect (from, to) == (earlier[descriptor], offset)
      }
    }

    earlier = offsets
    before = after
    busy = Set()
  }

  for descriptor, offset in offsets {
    _ = follower.update(offsets, Set.of([descriptor.process]))
    expect follower.update(offsets, Set.of([descriptor.process])) == :at(offset)
  }
}

// A worker's records are handled by its own process, or by a helper that has no descriptor. One
// that leaves closes its descriptor, and its last ticks show in the helper, as in a parent.
type Act = read | stall | delegate | close | leave
data Turn { worker: Worker, act: Act, is_sampled: Bool }

// Each worker has its own third of the input, and `hosts` says which process it's a thread of.
test "ticks are only placed where they were used, however the workers share processes" (
  hosts: [Worker; 3],
  turns: List<Turn>,
) {
  helper = ProcessId { pid: 9, started: 1 }
  descriptors = List.filled_by(3, number => Descriptor { ..descriptor_of(hosts[number]), number })
  var offsets: Offsets = Map.of(descriptors, each => (each, 1000 * each.number + 8))
  var follower = Follower.new(), busy = Set<ProcessId>(), worked_at = List<Size>()
  var before = follower.update(offsets, busy)

  // The first worker is seen to move, so that there's a descriptor to follow.
  for turn in [Turn { worker: 0, act: :read, is_sampled: true }] + turns {
    descriptor = descriptors[turn.worker]
    if not offsets.has(descriptor) { continue }
    if turn.act is :read { offsets[descriptor] += 1 }
    worked_at.push(offsets[descriptor])
    busy.add(if turn.act is :delegate | :leave { helper } else { descriptor.process })
    if turn.act is :close | :leave { offsets.retain((other, _) => other != descriptor) }
    if not turn.is_sampled { continue }

    after = follower.update(offsets, busy)
    if before is :at(from) and after is :at(to) {
      expect worked_at.all(offset => from <= offset <= to)
    }

    (before, busy, worked_at) = (after, Set(), [])
  }
}

// Here a worker may also wait, which shows no tick.
test "a wait is only placed if every worker that had begun was there" (
  hosts: [Worker; 3],
  turns: List<(Turn, Bool)>,
) {
  descriptors = List.filled_by(3, number => Descriptor { ..descriptor_of(hosts[number]), number })
  var offsets: Offsets = Map.of(descriptors, each => (each, Size(0)))
  var follower = Follower.new(), busy = Set<ProcessId>(), waited_at = List<Size>()
  var before = follower.update(offsets, busy)
  for (turn, is_busy) in turns {
    descriptor = descriptors[turn.worker]
    if not offsets.has(descriptor) { continue }
    if turn.act is :read {
      offsets[descriptor] = max(offsets[descriptor], 1000 * turn.worker) + 1
    }

    if is_busy { busy.add(descriptor.process) }

    // No sample shows a worker that both begins and closes between two of them.
    if turn.act is :close | :leave and follower.latest[descriptor] == offsets[descriptor] {
      offsets.retain((other, _) => other != descriptor)
    }

    waited_at.extend(offsets.values().filter(offset => offset > 0))
    if not turn.is_sampled { continue }

    position = follower.update(offsets, busy)
    after = follower.waiting_position() else position
    if before is :at(from) and after is :at(to) {
      expect waited_at.all(offset => from <= offset <= to)
    }

    (before, busy, waited_at) = (after, Set(), offsets.values().filter(offset => offset > 0))
  }
}
