// Adds up the processor time of a family of processes that come and go.

// A process's ID and start time, which together name it even after the ID has been reused.
pub data ProcessId { pid: Int, started: Int }

// `own` is the process's ticks, in all its threads. `reaped` is the ticks of the children that it
// has waited for, which is the only sign of those that lived between two samples.
pub data Usage { id: ProcessId, own: Size, reaped: Size }

pub type Meter {
  pub readonly total: Size = 0,
  latest: Map<ProcessId, Usage> = Map(),
  // Ticks that were counted while their process lived, and will show again in its parent's
  // `reaped`.
  counted_early: Size = 0,
}

// A meter that leaves out what these processes have used so far.
pub fn Meter.starting_from(family: [Usage]) -> Meter {
  Meter { latest: Map.of(family, usage => (usage.id, usage)) }
}

// Linux never lets a living process's counts fall.
pub fn Meter.update(edit self, family: [Usage]) {
  var reaped: Size = 0
  for usage in family {
    before = @latest.swap_remove(usage.id) else Usage { id: usage.id, own: 0, reaped: 0 }
    @total += usage.own - before.own
    reaped += usage.reaped - before.reaped
  }

  for _, ended in @latest { @counted_early += ended.own + ended.reaped }
  repeated = min(reaped, @counted_early)
  @counted_early -= repeated
  @total += reaped - repeated
  @latest = Map.of(family, usage => (usage.id, usage))
}
