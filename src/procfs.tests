import system { Disk, FakeDisk, Fs }
import unix { FileControl, FileInfo }

fn stat_line(name: Str, state: Str, threads: Int) -> Text {
  "42 ({name}) {state} 7 42 7 0 -1 4227084 64 77 1 1 100 20 3 4 20 0 {threads} 0 29143 0 0\n"
}

test "a program's name can't be mistaken for the fields after it" {
  usage = Usage { id: ProcessId { pid: 42, started: 29143 }, parent: 7, own: 120, reaped: 7 }
  expect parse_status(42, stat_line(each("sh", "a) Z 1 (b", "two\nlines", ""), "R", 1))
    == Status { usage, stage: :alive, has_first_thread: true }
}

test "a zombie has ended only once all its threads have" {
  expect parse_status(42, stat_line("sh", "Z", 1))?.stage == :zombie
  expect parse_status(42, stat_line("sh", "Z", 3))?.stage == :alive
}

expect parse_status(42, stat_line("sh", "Z", 0))?.stage == :being_reaped
expect parse_status(42, "42 (sh) R 7") is none
expect parse_status(42, "") is none
expect labeled_number("pos:\t8192\nflags:\t0100000\n", "pos:") == 8192
expect labeled_number("VmHWM:\t 9 kB\nVmRSS:\t    1200 kB\n", "VmRSS:") == 1200
expect labeled_number("State:\tZ (zombie)\n", "VmRSS:") is none

test "a count that's out of range makes the line malformed" {
  count = each("92372036854775800", "9223372036854775807", "-9")
  expect parse_status(504, ")R 5 1 1 0 1 0 0 0 0 0 0 1 {count} 0 1 0 1 0 0") is none
}

test "a process hasn't ended because one of its threads is starting another program"
    with Fs, Disk, FileInfo, FileControl = FakeDisk.new() {
  Fs.files["/proc/42/stat"] = stat_line("sh", "R", 1).into_bytes()

  // This is its old first thread, which is being replaced.
  Fs.read.answer_next(:ok(stat_line("sh", "X", 0).into_bytes()))
  expect status(42)?.stage == :alive
}

// Linux shows each of these states with no threads, both in an exec and while a process is reaped.
test "what a process shows next decides whether it has ended, and not a glimpse of no threads"
    with Fs, Disk, FileInfo, FileControl = FakeDisk.new() {
  stage: Stage? = each(none, Stage.alive, Stage.zombie)
  if stage is some(shown) {
    line = stat_line("sh", if shown is :alive { "S" } else { "Z" }, 1)
    Fs.files["/proc/42/stat"] = line.into_bytes()
  }

  for _ in 0..each(0..3) {
    Fs.read.answer_next(:ok(stat_line("sh", each("R", "Z", "X"), 0).into_bytes()))
  }

  expect status(42)?.stage == stage
}
