// What was measured while a program ran.
import json { Json }

// Linux reports processor time in hundredths of a second, whatever its own timer does.
pub const nanos_per_tick = 10_000_000

// The limit is nearly three centuries, and lets any total be counted in nanoseconds.
pub type Ticks = Int where 0 <= it <= 900_000_000_000

// Where the program was in its input. It's unclear if several readers were moving at once, or if
// the system hid the program's files. It's presumed if that's where the descriptor that last moved
// is, but the work may have been done at another.
pub type Position = closed | unclear | at(Size) | presumed(Size)

fn Position.trusted(self) -> Position {
  if self is :presumed(offset) { :at(offset) } else { self }
}

// `ticks` and `elapsed_ms` count from when the watch began. `memory` is resident bytes.
pub data Sample {
  elapsed_ms: Size,
  ticks: Ticks,
  position: Position,
  memory: Size,
  // The position if waiting counts as work, where that's different. Older samples never have one.
  waiting_position: Position? = none,
}

fn Sample.is_where(self, other: Sample) -> Bool {
  @position == other.position and @waiting_position == other.waiting_position
}

pub type Samples = List<Sample> where every i in 1..it.size { it[i - 1].ticks <= it[i].ticks }

// `gone` is the end of a process that was attached to, whose exit status only its parent learns.
pub type Ending = exited(Int) | killed(Int) | gone | interrupted

pub fn Ending.is_success(self) -> Bool { self is :exited(0) }

pub data Trace { was_attached: Bool, ending: Ending, samples: Samples }

pub fn Trace.ticks(self) -> Ticks { @samples.last()?.ticks else 0 }

pub fn Trace.elapsed_ms(self) -> Size { @samples.last()?.elapsed_ms else 0 }

pub fn Trace.clock_goes_backward(self) -> Bool {
  any i in 1..@samples.size { @samples[i].elapsed_ms < @samples[i - 1].elapsed_ms }
}

// What was measured, if each process works only at the descriptor that last moved.
pub fn Trace.with_one_reader(self) -> Trace {
  claim result.was_attached == @was_attached and result.ending == @ending
  claim result.ticks() == @ticks() and result.samples.size == @samples.size

  // Presumed offsets become certain, and nothing else changes.
  claim every index, sample in @samples {
    result.samples[index] == Sample {
      ..sample,
      position: if sample.position is :presumed(offset) { :at(offset) } else { sample.position },
      waiting_position: if sample.waiting_position is some(:presumed(offset)) {
        :at(offset)
      } else {
        sample.waiting_position
      },
    }
  }

  samples = @samples.map(sample => Sample {
    ..sample,
    position: sample.position.trusted(),
    waiting_position: sample.waiting_position.map(position => position.trusted()),
  })

  Trace { ..self, samples }
}

// Tells whether a file has the bytes that were read, even if it's a copy.
pub data Fingerprint { size: Size, xxh64: Text }

// What's saved, so that it can be reported on again without another slow run.
pub data Recording { input: Fingerprint, trace: Trace }

pub Recording is Json { is_saved = true }

// While the positions stay the same, only the first and the latest sample are kept, so that a
// program that's stuck all night doesn't fill the memory.
pub fn add_sample(edit samples: List<Sample>, sample: Sample) {
  claim samples.last() is some(last) and last == Sample { ..sample, memory: last.memory }

  // The samples before it are kept, except one that's between two others at its positions.
  spec before = old samples
  claim samples[..samples.size - 1] == before
    or (before.size >= 2
      and samples[..samples.size - 1] == before[..before.size - 1]
      and every kept in before[before.size - 2..] {
        kept.position == sample.position and kept.waiting_position == sample.waiting_position
      })

  if samples.size >= 2 and samples.last_items(2).all(kept => kept.is_where(sample)) {
    edit last = samples[samples.size - 1]
    last = Sample { ..sample, memory: max(last.memory, sample.memory) }
  } else {
    samples.push(sample)
  }
}

test "a stall keeps its start, its end and its peak memory" {
  var samples = List<Sample>()
  for ticks, (offset, memory) in [(8, 1), (8, 2), (8, 9), (8, 3), (16, 4)] {
    add_sample(edit samples, Sample { elapsed_ms: 0, ticks, position: :at(offset), memory })
  }

  expect samples.map(sample => (sample.ticks, sample.memory)) == [(0, 1), (3, 9), (4, 4)]
}
