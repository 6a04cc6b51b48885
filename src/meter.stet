// Adds up the processor time of a family of processes that come and go.
part proofs/meter

// A process's ID and start time, which together name it even after the ID has been reused.
pub data ProcessId { pid: Int, started: Int }

// `own` is the process's ticks, in all its threads. `reaped` is the ticks of the children that it
// has waited for, which is the only sign of those that lived between two samples. `parent` is a
// pid.
pub data Usage { id: ProcessId, parent: Int, own: Size, reaped: Size }

fn Usage.ticks(self) -> Int { @own + @reaped }

// All the ticks that Linux shows for a family.
pub spec fn shown(family: [Usage]) -> Int { family.sum(usage => usage.own + usage.reaped) }

pub spec fn has_no_repeats(family: [Usage]) -> Bool { family.all_distinct(usage => usage.id) }

spec fn is_in(id: ProcessId, family: [Usage]) -> Bool {
  any usage in family { usage.id == id }
}

spec fn has_parent_in(child: Usage, family: [Usage]) -> Bool {
  any usage in family { usage.id.pid == child.parent }
}

// What the processes of the later reading have used themselves since the earlier one.
spec fn own_gain(earlier: [Usage], later: [Usage]) -> Int {
  later.sum(now => now.own - (earlier.first_where(then => then.id == now.id)?.own else 0))
}

// The ticks of the processes that ended between two readings, and had a parent in the family.
spec fn left_to_parents(earlier: [Usage], later: [Usage]) -> Int {
  earlier.sum(usage => {
    if not is_in(usage.id, later) and has_parent_in(usage, earlier) {
      usage.own + usage.reaped
    } else {
      0
    }
  })
}

// And the ticks of those that had none.
spec fn left_with_orphans(earlier: [Usage], later: [Usage]) -> Int {
  earlier.sum(usage => {
    if is_in(usage.id, later) or has_parent_in(usage, earlier) {
      0
    } else {
      usage.own + usage.reaped
    }
  })
}

pub type Meter {
  pub readonly total: Size = 0,
  pub readonly first: ProofOnly<List<Usage>>,
  pub readonly latest: List<Usage>,
  // Ticks that were counted while their process lived, and may yet show again in an ancestor's
  // `reaped`.
  counted_early: Size = 0,
  // The pids that could be holding those ticks, as they had children in the reading before.
  reapers: Set<Int> = Set(),
}
  claim has_no_repeats(@latest)
  // None of the ticks that the family shows is missing from the total.
  claim @total >= shown(@latest) - shown(@first) + @counted_early

// A meter that leaves out what these processes have used so far.
pub fn Meter.starting_from(family: [Usage]) -> Meter {
  proved require has_no_repeats(family)
  claim result.first == family and result.latest == family
  claim result.total == 0 and result.counted_early == 0

  Meter { first: proof_only(family), latest: family }
}

// The processes that show more ticks than they did in the latest reading.
pub fn Meter.busy_in(self, family: [Usage]) -> Set<ProcessId> {
  earlier = Map.of(@latest, usage => (usage.id, usage.ticks()))
  Set.of(
    family.filter(usage => usage.ticks() > (earlier.get(usage.id) else 0)).map(usage => usage.id)
  )
}

// Returns the new total. Linux never lets a living process's counts fall.
pub fn Meter.update(edit self, family: [Usage]) -> ignorable Size {
  proved require has_no_repeats(family)
  claim result == @total and @first == old @first and @latest == family

  // The total grows as the family's counts do, except by ticks that it has already. But it keeps
  // those that orphans took away, and never falls behind what the processes used themselves.
  spec fresh_ticks =
    shown(family) - shown(old @latest) - old @counted_early + left_with_orphans(old @latest, family)
  claim @total - old @total == max(fresh_ticks, own_gain(old @latest, family))

  // Ticks are only held to be counted early if they've dropped out of the family's counts. Those of
  // a child that has just ended are held until the next reading, if they haven't shown again.
  claim {
    dropped_out = @total - old @total - fresh_ticks
    min(dropped_out, left_to_parents(old @latest, family)) <= @counted_early <= dropped_out
  }

  earlier = Map.of(@latest, usage => (usage.id, usage))
  var own: Size = 0, reaped: Size = 0
  for at, usage in family {
    invariant own == own_gain(@latest, family[..at])
    invariant own + reaped
      == shown(family[..at]) - family[..at].sum(now => ticks_in(@latest, now.id))

    before = earlier.get(usage.id) else Usage { ..usage, own: 0, reaped: 0 }
    proof finds_ticks(@latest, usage.id)
    own += usage.own - before.own
    reaped += usage.reaped - before.reaped
  }

  proof carried_over(@latest, family)
  ids = Set.of(family.map(usage => usage.id))
  pids = Set.of(@latest.map(usage => usage.id.pid))

  // An orphan is reaped outside the family, so its ticks won't show again.
  ended = @latest.sum(usage => if not ids.has(usage.id) and pids.has(usage.parent) {
    usage.ticks()
  } else {
    0
  })

  prove every usage in @latest { ids.has(usage.id) == is_in(usage.id, family) }
  prove every usage in @latest { pids.has(usage.parent) == has_parent_in(usage, @latest) }
  prove ended == left_to_parents(@latest, family)
  proof three_fates(@latest, family)
  repeated = min(reaped, @counted_early + ended)
  @total += own + reaped - repeated
  @counted_early += ended - repeated

  // Ticks show in their reaper by the next reading, unless that has ended too. Any that haven't
  // never will, as when a parent ignores SIGCHLD, and would hide the ticks of later children.
  if @latest.all(usage => ids.has(usage.id) or not @reapers.has(usage.id.pid)) {
    @counted_early = min(@counted_early, ended)
  }

  @reapers = Set.of(@latest.map(usage => usage.parent))
  @latest = family
  @total
}
