// Keeps track of a process and its descendants, including those that have been orphaned.
import io
import unix
import ./meter { ProcessId }
import ./procfs { Status }

pub type Family {
  // Parents come before their children. If a child were read first, and then reaped, its ticks
  // would be seen twice in one reading.
  members: List<ProcessId>,
  // The other processes, so that each is only looked at once.
  strangers: Set<Int>,
}
  claim @members.all_distinct(member => member.pid)

pub fn Family.of(root: ProcessId) -> Family { Family { members: [root], strangers: Set() } }

// Returns the status of each member that's still there.
pub fn Family.read(edit self) -> List<Status> {
  // No process is listed twice.
  claim if succeeds { result.all_distinct(status => status.usage.id.pid) }

  var found = List<Status>()
  for at, member in @members {
    invariant found.all_distinct(status => status.usage.id.pid)
    invariant every status in found { @members[..at].has(status.usage.id) }

    if procfs.status(member.pid) is some(status) and status.usage.id == member {
      found.push(status)
    }
  }

  var pids = Set.of(found.map(status => status.usage.id.pid))
  var newcomers = @newcomers(pids)
  while newcomers.find_where(status => pids.has(status.usage.parent)) is some(index) {
    invariant found.all_distinct(status => status.usage.id.pid)
    invariant newcomers.all_distinct(status => status.usage.id.pid)
    invariant every status in found { pids.has(status.usage.id.pid) }
    invariant every status in newcomers { not pids.has(status.usage.id.pid) }

    child = newcomers.remove(index)
    pids.add(child.usage.id.pid)
    found.push(child)
  }

  for stranger in newcomers { @strangers.add(stranger.usage.id.pid) }
  @members = found.map(status => status.usage.id)
  found
}

fn Family.newcomers(edit self, member_pids: Set<Int>) -> List<Status> {
  claim @members == old @members
  claim if succeeds { result.all_distinct(status => status.usage.id.pid) }
  claim if succeeds {
    every status in result { not member_pids.has(status.usage.id.pid) }
  }

  listed = Set.of(procfs.all_pids())
  @strangers.retain(pid => listed.has(pid))

  // This program is a descendant too, if it's watching the shell that started it.
  @strangers.add(Process.pid())
  var found = List<Status>()
  for pid in listed {
    invariant every status in found {
      not _rest.has(status.usage.id.pid) and not member_pids.has(status.usage.id.pid)
    }

    if member_pids.has(pid) or @strangers.has(pid) { continue }
    status = procfs.status(pid) catch io.Error { reason: :denied, .. } { none }
    if status is some(newcomer) { found.push(newcomer) } else { @strangers.add(pid) }
  }

  found
}
