// What can count as cost.
import ./trace { Position, Sample, nanos_per_tick }

// Amounts are counted in `unit`s, and shared out as costs, which are nanoseconds or bytes. `tick`
// is the cost that stands for a tick wherever a rule counts those.
pub table Measure | title: Str       | noun: Str | unit: Str | cost_per_unit: Int | tick: Int {
  cpu             | "Processor time" | "time"    | "ticks"   | nanos_per_tick     | nanos_per_tick
  clock           | "Clock time"     | "time"    | "ms"      | 1_000_000          | 10_000_000
  memory          | "Memory growth"  | "growth"  | "bytes"   | 1                  | 1 << 20
}

// Only a busy process uses ticks, but any may be the one that's waiting or growing.
pub fn Measure.position(self, sample: Sample) -> Position {
  match self {
    :cpu => sample.position
    :clock | :memory => sample.waiting_position else sample.position
  }
}

// The offsets that are certain.
pub fn Measure.offsets(self, samples: [Sample]) -> List<Size> {
  samples.filter_map(sample => if @position(sample) is :at(offset) { offset } else { none })
}

// The amount for the interval up to a sample, from the one before it or from when the watch began.
pub fn Measure.spent(self, before: Sample?, after: Sample) -> Size {
  match self {
    :cpu => after.ticks - (before?.ticks else 0)
    :clock => after.elapsed_ms - (before?.elapsed_ms else 0)
    :memory => if before is some(held) { max(after.memory - held.memory, 0) } else { 0 }
  }
}

// The amount for a whole run.
pub fn Measure.total(self, samples: [Sample]) -> Int {
  claim result == @total_due(samples, samples.size)

  Int(@wide_total(samples))
}

// Whether a whole run's cost fits in an Int. Only samples that were made up can have more, as
// that's 292 years or 8 EiB.
pub fn Measure.can_count(self, samples: [Sample]) -> Bool {
  @wide_total(samples) * @cost_per_unit <= Int.max_value()
}

fn Measure.wide_total(self, samples: [Sample]) -> i128 {
  claim result == @total_due(samples, samples.size)

  match self {
    :cpu => samples.last()?.ticks else 0
    :clock => samples.last()?.elapsed_ms else 0
    :memory => {
      var growth: i128 = 0
      for next in 1..samples.size { growth += @spent(samples[next - 1], samples[next]) }
      growth
    }
  }
}

// The amount up to the last of the first `count` samples.
pub spec fn Measure.total_due(self, samples: [Sample], count: Int) -> Int {
  match self {
    :cpu => samples.get(count - 1)?.ticks else 0
    :clock => samples.get(count - 1)?.elapsed_ms else 0
    :memory => range_list(0, count).sum(index => rise_to(samples, index))
  }
}

// How far memory rose to a sample from the one before it, if there is one.
pub spec fn rise_to(samples: [Sample], index: Int) -> Int {
  now = samples.get(index) else return 0
  then = samples.get(index - 1) else return 0
  if now.memory > then.memory { now.memory - then.memory } else { 0 }
}
