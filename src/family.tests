import system { Disk, FakeDisk, Fs }
import unix { FileControl, FileInfo }
import ./meter { Usage }

fn stat_file(pid: Int, parent: Int, started: Int = 1) -> (Text, List<u8>) {
  line = "{pid} (a) R {parent} 1 1 0 -1 0 0 0 0 0 0 0 0 0 20 0 1 0 {started} 0 0\n"
  ("/proc/{pid}/stat", line.into_bytes())
}

const watcher = 900

fn usages(edit members: Family) -> List<Usage> {
  Process.pid.answer_next(watcher)
  members.read().map(status => status.usage)
}

fn pids(edit members: Family) -> List<Int> { usages(edit members).map(usage => usage.id.pid) }

const root = ProcessId { pid: 500, started: 1 }

test "an orphan stays in the family, and a stranger that reuses a member's pid doesn't join it"
    with Fs, Disk, FileInfo, FileControl = FakeDisk.new() {
  var members = Family.of(root)
  Fs.files = Map.of_pairs([stat_file(500, 1), stat_file(501, 500), stat_file(502, 501)])
  expect pids(edit members) == [500, 501, 502]

  Fs.files = Map.of_pairs([
    stat_file(500, 1),
    stat_file(501, 1, started: 9),
    stat_file(502, 1),
    stat_file(503, 501),
    stat_file(504, 502),
  ])

  expect pids(edit members) == [500, 502, 504]
}

test "the watcher isn't in the family of the shell that started it"
    with Fs, Disk, FileInfo, FileControl = FakeDisk.new() {
  var members = Family.of(root)
  Fs.files = Map.of_pairs([stat_file(500, 1), stat_file(watcher, 500)])
  expect pids(edit members) == [500]
}

// Each birth picks a parent from the processes so far, or from outside. Later pids are lower, as
// after they wrap around.
test "every descendant is found, after its parent, and no other process" (births: List<(u8, Bool)>)
    with Fs, Disk, FileInfo, FileControl = FakeDisk.new() {
  var members = Family.of(root), all: List<Int> = [1, 500], descendants: List<Int> = [500]
  Fs.files = Map.of_pairs([stat_file(500, 1)])
  for index, (choice, is_read) in births.first_items(40) {
    (pid, parent) = (499 - index, all[Int(choice) % all.size])
    (path, line) = stat_file(pid, parent)
    Fs.files[path] = line
    all.push(pid)
    if descendants.has(parent) { descendants.push(pid) }
    if not is_read { continue }

    found = usages(edit members)
    expect found.map(usage => usage.id.pid).sorted() == descendants.sorted()
    for at in 1..found.size {
      expect found[..at].any(usage => usage.id.pid == found[at].parent)
    }
  }
}
