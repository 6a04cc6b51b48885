// Chooses which offset to believe, when a program has its input open more than once.
import ./meter { ProcessId }
import ./trace { Position }

pub data Descriptor { process: ProcessId, number: Int }

// The offset of each descriptor that's open on the input.
pub type Offsets = Map<Descriptor, Size>

// `scan` looks at one descriptor after another, so those that share a moving offset seem to differ.
// But between two scans, each of them is at the furthest offset that the first one found for any.
pub fn snapshot<E>(scan: fn() -> Offsets fails E) -> Offsets {
  first = scan()
  seen = Set.of(first.values()).keys().sorted()
  if seen.size <= 1 { return first }

  var settled: Offsets = Map()
  for descriptor, after in scan() {
    before = first.get(descriptor) else continue
    settled[descriptor] = seen.last_where(offset => before <= offset <= after) else after
  }

  settled
}

pub type Follower { latest: Offsets, followed: Descriptor?, position: Position = :closed }

pub fn Follower.new() -> Follower { Follower { latest: Map(), followed: none } }

// `busy` has the processes that have used ticks since the last update.
pub fn Follower.update(edit self, offsets: Offsets, busy: Set<ProcessId>) -> Position {
  // An offset is only given as certain if no busy process has the input open anywhere else.
  claim if result is :at(offset) {
    every descriptor, other in offsets {
      if other > 0 and busy.has(descriptor.process) { other == offset }
    }
  }

  earlier = replace(edit @latest, offsets)
  is_doubted = match @position {
    // The ticks may have been used before a descriptor was closed, or caught up with another.
    :at(from) => may_work_elsewhere(from, earlier, busy.union(closers(earlier, offsets)))
    // A stall stays one position through samples that show no tick, so that few are kept.
    :presumed(_) => busy.is_empty() and offsets == earlier
    :closed | :unclear => false
  }

  @position = match @follow(earlier, offsets, busy) {
    :at(offset) if is_doubted or may_work_elsewhere(offset, offsets, busy) => :presumed(offset)
    position => position
  }

  @position
}

// The latest position if waiting counts as work, so that it doesn't matter who was busy. It's none
// if that makes no difference.
pub fn Follower.waiting_position(self) -> Position? {
  // An offset is certain just if nobody has the input open at another above 0.
  claim if @position is :at(offset) | :presumed(offset) {
    (result else @position)
      == if every _, other in @latest { other == 0 or other == offset } {
        :at(offset)
      } else {
        :presumed(offset)
      }
  } else {
    result is none
  }

  :at(offset) | :presumed(offset) = @position else return none
  has_rival = @latest.any((_, other) => other > 0 and other != offset)
  position: Position = if has_rival { :presumed(offset) } else { :at(offset) }
  if position == @position { none } else { position }
}

// Linux doesn't say which thread uses which descriptor. And a process that hasn't read the input
// may have been handed records from any.
fn may_work_elsewhere(offset: Size, offsets: Offsets, busy: Set<ProcessId>) -> Bool {
  readers = Set.of(offsets.filter_map((at, other) => if other > 0 { at.process } else { none }))
  has_helper = not readers.has_all(busy)
  offsets.any((at, other) => other > 0 and other != offset and (has_helper or busy.has(at.process)))
}

// The processes that have closed a descriptor, or ended with it open.
fn closers(earlier: Offsets, later: Offsets) -> Set<ProcessId> {
  Set.of(earlier.keys().filter(at => not later.has(at)).map(at => at.process))
}

// Follows the descriptor that last moved, unless the work is being done by another process. Those
// that are at the same offset count as one, as after a fork or a dup.
fn Follower.follow(
  edit self,
  earlier: Offsets,
  offsets: Offsets,
  busy: Set<ProcessId>,
) -> Position {
  former = @followed.take()
  all = offsets.map((descriptor, offset) => (descriptor, offset))
  moved = all.filter(((descriptor, offset)) => offset != (earlier.get(descriptor) else 0))
  working = all.filter(((descriptor, offset)) => offset > 0 and busy.has(descriptor.process))
  current = offset_of(former, offsets)
  if moved.is_empty() and current is some(offset) and are_all_at(offset, working) {
    @followed = former
    return :at(offset)
  }

  readers = if not moved.is_empty() {
    moved
  } else if not working.is_empty() {
    working
  } else {
    all
  }

  (reader, offset) = readers.first() else return :closed
  if readers.any(((_, other)) => other != offset) { return :unclear }
  @followed = reader
  if not are_all_at(offset, working) { return :unclear }

  // A change of reader mustn't look like reading from one's offset to the other's.
  (left, taken_up) = if earlier.get(reader) is some(before) {
    (offset_of(former, earlier), before)
  } else {
    (current, offset)
  }

  if left is none or left == taken_up { :at(offset) } else { :unclear }
}

fn offset_of(descriptor: Descriptor?, offsets: Offsets) -> Size? { offsets.get(try descriptor) }

// Whether each of these descriptors' processes has one at the offset.
fn are_all_at(offset: Size, descriptors: [(Descriptor, Size)]) -> Bool {
  there = Set.of(descriptors.filter(((_, other)) => other == offset).map(((at, _)) => at.process))
  descriptors.all(((descriptor, _)) => there.has(descriptor.process))
}
