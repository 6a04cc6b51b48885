// Chooses which offset to believe, when a program has its input open more than once.
import ./meter { ProcessId }
import ./trace { Position }

pub data Descriptor { process: ProcessId, number: Int }

// The offset of each descriptor that's open on the input.
pub type Offsets = Map<Descriptor, Size>

// `scan` looks at one descriptor after another, so those that share a moving offset seem to differ.
// But between two scans, each of them is at the furthest offset that the first one found for any.
pub fn snapshot<E>(scan: fn() -> Offsets fails E) -> Offsets {
  first = scan()
  seen = Set.of(first.values()).keys().sorted()
  if seen.size <= 1 { return first }

  var settled: Offsets = Map()
  for descriptor, after in scan() {
    before = first.get(descriptor) else continue
    settled[descriptor] = seen.last_where(offset => before <= offset <= after) else after
  }

  settled
}

pub type Follower { latest: Offsets, followed: Descriptor?, position: Position = :closed }

pub fn Follower.new() -> Follower { Follower { latest: Map(), followed: none } }

// `busy` has the processes that have used ticks since the last update.
pub fn Follower.update(edit self, offsets: Offsets, busy: Set<ProcessId>) -> Position {
  // An offset is only given as certain if no busy process has the input open anywhere else.
  claim if result is :at(offset) {
    every descriptor, other in offsets {
      if other > 0 and busy.has(descriptor.process) { other == offset }
    }
  }

  earlier = replace(edit @latest, offsets)
  is_doubted = match @position {
    // The ticks may have been used before a descriptor was closed, or caught up with another.
    :at(from) => may_work_elsewhere(from, earlier, busy.union(closers(earlier, offsets)))
    // A stall stays one position through samples that show no tick, so that few are kept.
    :presumed(_) => busy.is_empty() and offsets == earlier
    :closed | :unclear => false
  }

  @position = match @follow(earlier, offsets, busy) {
    :at(offset) if is_doubted or may_work_elsewhere(offset, offsets, busy) => :presumed(offset)
    position => position
  }

  @position
}

// The latest position if waiting counts as work, so that it doesn't matter who was busy. It's none
// if that makes no difference.
pub fn Follower.waiting_position(self) -> Position? {
  // An offset is certain just if nobody has the input open at another above 0.
  claim if @position is :at(offset) | :presumed(offset) {
    (result else @position)
      == if every _, other in @latest { other == 0 or other == offset } {
        :at(offset)
      } else {
        :presumed(offset)
      }
  } else {
    result is none
  }

  :at(offset) | :presumed(offset) = @position else return none
  has_rival = @latest.any((_, other) => other > 0 and other != offset)
  position: Position = if has_rival { :presumed(offset) } else { :at(offset) }
  if position == @position { none } else { position }
}

// Linux doesn't say which thread uses which descriptor. And a process that hasn't read the input
// may have been handed records from any.
fn may_work_elsewhere(offset: Size, offsets: Offsets, busy: Set<ProcessId>) -> Bool {
  readers = Set.of(offsets.filter_map((at, other) => if other > 0 { at.process } else { none }))
  has_helper = not readers.has_all(busy)
  offsets.any((at, other) => other > 0 and other != offset and (has_helper or busy.has(at.process)))
}

// The processes that have closed a descriptor, or ended with it open.
fn closers(earlier: Offsets, later: Offsets) -> Set<ProcessId> {
  Set.of(earlier.keys().filter(at => not later.has(at)).map(at => at.process))
}

// Chooses the descriptor to follow from now on, and says whether its offset is the position.
// `earlier` has the offsets at the last sample, and `offsets` those at this one.
fn Follower.follow(
  edit self,
  earlier: Offsets,
  offsets: Offsets,
  busy: Set<ProcessId>,
) -> Position {
  old_reader = @followed.take()
  working = descriptors_where(offsets, (at, offset) => offset > 0 and busy.has(at.process))
  readers = candidates(old_reader, earlier, offsets, working)
  (new_reader, offset) = readers.first() else return :closed

  // Descriptors at one offset count as one, as after a fork or a dup. But if they differ, there's
  // no telling which to follow.
  if readers.any(((_, other)) => other != offset) { return :unclear }
  @followed = new_reader

  // A busy process that has no descriptor at this offset did its work somewhere else.
  if not are_all_at(offset, working) { return :unclear }

  // A change of reader mustn't look like reading from one's offset to the other's.
  if is_jump(old_reader, new_reader, earlier, offsets) { return :unclear }
  :at(offset)
}

// The descriptors that might be followed, with their offsets. `working` has those of busy processes
// that are above 0.
fn candidates(
  old_reader: Descriptor?,
  earlier: Offsets,
  offsets: Offsets,
  working: [(Descriptor, Size)],
) -> List<(Descriptor, Size)> {
  moved = descriptors_where(offsets, (at, offset) => offset != (earlier.get(at) else 0))
  if not moved.is_empty() { return moved }

  // The one that last moved is kept, unless the work is being done by another process.
  if old_reader is some(reader)
      and offsets.get(reader) is some(offset)
      and are_all_at(offset, working) {
    return [(reader, offset)]
  }

  if working.is_empty() { offsets.map((at, offset) => (at, offset)) } else { working }
}

// Whether the new reader took over at another offset than the old one's. They're compared at the
// last sample, or at this one if the new reader has been opened since.
fn is_jump(
  old_reader: Descriptor?,
  new_reader: Descriptor,
  earlier: Offsets,
  offsets: Offsets,
) -> Bool {
  reader = old_reader else return false
  compared = if earlier.has(new_reader) { earlier } else { offsets }
  compared.get(reader) is some(old_offset) and old_offset != compared[new_reader]
}

fn descriptors_where(
  offsets: Offsets,
  is_wanted: fn(Descriptor, Size) -> Bool,
) -> List<(Descriptor, Size)> {
  offsets.filter_map((at, offset) => if is_wanted(at, offset) { (at, offset) } else { none })
}

// Whether each of these descriptors' processes has one at the offset.
fn are_all_at(offset: Size, descriptors: [(Descriptor, Size)]) -> Bool {
  there = Set.of(descriptors.filter(((_, other)) => other == offset).map(((at, _)) => at.process))
  descriptors.all(((descriptor, _)) => there.has(descriptor.process))
}
