// Adds up the processor time of a family of processes that come and go.

// A process's ID and start time, which together name it even after the ID has been reused.
pub data ProcessId { pid: Int, started: Int }

// `own` is the process's ticks, in all its threads. `reaped` is the ticks of the children that it
// has waited for, which is the only sign of those that lived between two samples. `parent` is a
// pid.
pub data Usage { id: ProcessId, parent: Int, own: Size, reaped: Size }

fn Usage.ticks(self) -> Int { @own + @reaped }

pub type Meter {
  pub readonly total: Size = 0,
  latest: Map<ProcessId, Usage> = Map(),
  // Ticks that were counted while their process lived, and may yet show again in an ancestor's
  // `reaped`.
  counted_early: Size = 0,
  // The pids that could be holding those ticks, as they had children in the reading before.
  reapers: Set<Int> = Set(),
}

// A meter that leaves out what these processes have used so far.
pub fn Meter.starting_from(family: [Usage]) -> Meter {
  Meter { latest: Map.of(family, usage => (usage.id, usage)) }
}

// Linux never lets a living process's counts fall.
pub fn Meter.update(edit self, family: [Usage]) {
  pids = Set.of(@latest.map((id, _) => id.pid))
  parents = Set.of(@latest.map((_, usage) => usage.parent))
  var reaped: Size = 0
  for usage in family {
    before = @latest.swap_remove(usage.id) else Usage { ..usage, own: 0, reaped: 0 }
    @total += usage.own - before.own
    reaped += usage.reaped - before.reaped
  }

  // What's left has ended. An orphan is reaped outside the family, so its ticks won't show again.
  ended = @latest.values().sum(usage => if pids.has(usage.parent) { usage.ticks() } else { 0 })
  repeated = min(reaped, @counted_early + ended)
  @total += reaped - repeated
  @counted_early += ended - repeated

  // Ticks show in their reaper by the next reading, unless that has ended too. Any that haven't
  // never will, as when a parent ignores SIGCHLD, and would hide the ticks of later children.
  if not @latest.any((id, _) => @reapers.has(id.pid)) {
    @counted_early = min(@counted_early, ended)
  }

  @reapers = parents
  @latest = Map.of(family, usage => (usage.id, usage))
}
