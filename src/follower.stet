// Chooses which offset to believe, when a program has its input open more than once.
import ./meter { ProcessId }
import ./trace { Position }

pub data Descriptor { process: ProcessId, number: Int }

// The offset of each descriptor that's open on the input.
pub type Offsets = Map<Descriptor, Size>

// `scan` looks at one descriptor after another, so those that share a moving offset seem to differ.
// But between two scans, each of them is at the furthest offset that the first one found for any.
pub fn snapshot<E>(scan: fn() -> Offsets fails E) -> Offsets {
  first = scan()
  seen = Set.of(first.values()).keys().sorted()
  if seen.size <= 1 { return first }

  var settled: Offsets = Map()
  for descriptor, after in scan() {
    before = first.get(descriptor) else continue
    settled[descriptor] = seen.last_where(offset => before <= offset <= after) else after
  }

  settled
}

pub type Follower { latest: Offsets, followed: Descriptor? }

pub fn Follower.new() -> Follower { Follower { latest: Map(), followed: none } }

// Follows the descriptor that last moved. Those that are at the same offset count as one, as after
// a fork or a dup. `busy` has the processes that have used ticks since the last update.
pub fn Follower.update(edit self, offsets: Offsets, _busy: Set<ProcessId>) -> Position {
  all = offsets.map((descriptor, offset) => (descriptor, offset))
  moved = all.filter(((descriptor, offset)) => offset != (@latest.get(descriptor) else 0))
  current: Size? = if @followed is some(descriptor) { offsets.get(descriptor) } else { none }
  @latest = offsets
  if moved.is_empty() and current is some(offset) { return :at(offset) }

  @followed = none
  readers = if moved.is_empty() { all } else { moved }
  (reader, offset) = readers.first() else return :closed
  if readers.any(((_, other)) => other != offset) { return :unclear }
  @followed = reader

  // A change of reader mustn't look like reading from one's offset to the other's.
  if current is some(left) and left != offset { :unclear } else { :at(offset) }
}
