// Reads what Linux says about a process in /proc. A process may end at any point in these calls.
import error
import io
import system
import ./meter { ProcessId, Usage }

// A zombie's counts are final. Once it's being reaped, they may read as 0.
pub type Stage = alive | zombie | being_reaped

// The first thread may exit while the others run on.
pub data Status { usage: Usage, stage: Stage, has_first_thread: Bool }

// Parses /proc/PID/stat, whose fields are numbered as in proc(5).
fn parse_status(pid: Int, line: [u8]) -> Status? {
  // The second field is the program's name in parentheses, and may hold any bytes.
  (_, after_name) = line.cut_last(')')
  fields = (try after_name).words().list()
  threads = try field(fields, 20)
  Status {
    usage: Usage {
      id: ProcessId { pid, started: try field(fields, 22) },
      parent: try field(fields, 4),
      own: try user_and_system_ticks(fields, 14),
      reaped: try user_and_system_ticks(fields, 16),
    },
    stage: stage_of(fields[0][0], threads),
    has_first_thread: fields[0][0] is not 'Z' | 'X',
  }
}

// A process whose first thread has exited is in state Z too, while its other threads run on.
table stage_of(state: u8, threads: Int) -> Stage {
  _   | 0 => :being_reaped
  'X' | 1 => :being_reaped
  'Z' | 1 => :zombie
  _   | _ => :alive
}

fn field(from_third: [[u8]], number: Int) -> Int? { (try from_third.get(number - 3)).to_int() }

fn user_and_system_ticks(from_third: [[u8]], number: Int) -> Size? {
  user = try field(from_third, number)
  Size.of(try user.checked_add(try field(from_third, number + 1)))
}

// Finds the number on a line such as "VmRSS:  1200 kB".
fn labeled_number(contents: [u8], label: Str) -> Size? {
  for line in contents.split('\n') {
    if line.strip_prefix(label) is some(rest) {
      return Size.of(try (try rest.words().first()).to_int())
    }
  }

  none
}

// A read that's under way when a process is reaped fails with ESRCH, which has no reason of its
// own.
fn means_gone(failure: io.Error, pid: Int) -> Bool {
  failure.reason is :missing or not io.exists("/proc/{pid}")
}

pub fn all_pids() -> List<Int> { io.list_names("/proc").filter_map(name => name.to_int()) }

// An exec can spoil only one look, so this allows for several in a row.
const max_looks = 4

// Returns none if there's no such process.
pub fn status(pid: Int) -> Status? {
  claim if succeeds and result is some(found) { found.usage.id.pid == pid }

  // When another thread calls exec, the first one is reaped, but the process goes on. One that has
  // really ended is soon missing.
  for _ in 0..max_looks {
    line = io.read("/proc/{pid}/stat") catch e {
      if means_gone(e, pid) { return none } else { fail e }
    }

    found =
      parse_status(pid, line) else fail error.other("/proc/{pid}/stat isn't in the expected form")
    if found.stage is not :being_reaped { return found }
  }

  none
}

// A thread's id. Linux only shows a process's files and memory under a thread that hasn't exited.
pub type Thread = distinct Int

// Returns none if the process has ended.
pub fn living_thread(process: Status) -> Thread? {
  pid = process.usage.id.pid
  if process.stage is not :alive { return none }
  if process.has_first_thread { return Thread(pid) }
  names = io.list_names("/proc/{pid}/task") catch e {
    if means_gone(e, pid) { return none } else { fail e }
  }

  Thread(names.filter_map(name => name.to_int()).first_where(id => id != pid) else pid)
}

// A process that has ended has no memory.
pub fn resident_bytes(thread: Thread) -> Size {
  pid = Int(thread)
  contents = io.read("/proc/{pid}/status") catch e {
    if means_gone(e, pid) { return 0 } else { fail e }
  }

  (labeled_number(contents, "VmRSS:") else 0) * 1024
}

// The process's descriptors that are open on `file`, each with its offset. Returns none if they're
// hidden from this user.
pub fn offsets_in(file: io.Stat, thread: Thread) -> List<(Int, Size)>? {
  pid = Int(thread)
  names = io.list_names("/proc/{pid}/fd") catch e {
    if e.reason is :denied { return none }
    if means_gone(e, pid) { return [] } else { fail e }
  }

  var found = List<(Int, Size)>()
  for number in names.filter_map(name => name.to_int()) {
    if not is_open_on(file, pid, number) { continue }
    info = io.read("/proc/{pid}/fdinfo/{number}") catch e {
      if e.reason is :denied { return none }
      if means_gone(e, pid) { continue } else { fail e }
    }

    // The number may have been closed and used for another file meanwhile. And an offset that's too
    // large for a Size is nowhere in any input.
    if is_open_on(file, pid, number) and labeled_number(info, "pos:") is some(offset) {
      found.push((number, offset))
    }
  }

  found
}

// Compares identities and not names, so it doesn't matter by what path the program opened the file.
fn is_open_on(file: io.Stat, pid: Int, number: Int) -> Bool {
  link: Path = "/proc/{pid}/fd/{number}"

  // The input can be examined, so a file that can't, such as one on a stale mount, is another.
  target = io.stat(link.any_links()) catch _ { return false }
  target is some(stat) and stat.is_same_file(file)
}
