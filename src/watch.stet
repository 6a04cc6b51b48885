// Samples a running program until it ends, or until this one is told to stop.
import error
import exec
import io
import sockets
import system
import tasks
import unix
import ./family { Family }
import ./follower { Descriptor, Follower, Offsets, snapshot }
import ./meter { Meter, ProcessId, shown }
import ./procfs { Status, Thread }
import ./trace { Ending, Position, Sample, Samples, Trace }

const stop_signals: List<unix.SignalKind> = [:int, :term, :hup]

// How long the program's end may go unnoticed.
const max_nap = 50ms

// `input` identifies the file whose offset is followed.
pub data Settings { input: io.Stat, interval: Duration }

// Starts the command and watches it. `stdin` is a file to give it as its standard input.
pub fn run(program: Setting, arguments: [Text], stdin: Path?, settings: Settings) -> Trace {
  claim if succeeds {
    last sample_until_end(_, _, _, _) returned watched and result.samples == watched.0
  }

  options = exec.Start {
    input: if stdin is some(path) { :file(path, :read) } else { :inherit },
    output: :inherit,
    error: :inherit,
    group: :inherit,
    passes_inherited_fds: true,
  }

  sockets.receive_signals(stop_signals, signals => {
    child = match exec.start(exec.any_program(program, arguments), options) {
      :started(started) => started
      :not_runnable => fail error.other("can't start {program}: it isn't a program")
      :failed(cause) => fail error.other("can't start {program}: {cause}")
    }

    (samples, is_interrupted) = sample_child(child, settings, signals) catch e {
      // Dropping the child would kill it, and a fault in measuring is no reason to spoil its work.
      Log.line("slowpart: sampling failed, so waiting for the program to end")
      _ = tasks.race(() => exec.wait_for_end(child), () => signals.next())
      fail e
    }

    Trace { was_attached: false, ending: finish(child, is_interrupted), samples }
  })
}

// Watches a process that's already running, and leaves it running.
pub fn attach(pid: Int, settings: Settings) -> Trace {
  // It can't be signaled, or have anything written to it.
  claim never uses programs
  claim never uses files except [files.read]

  // Only its time from before is left out.
  claim before sample_until_end(_, meter, _, _) {
    last Family.read(_) returned statuses
      and meter.first == statuses.map(status => status.usage)
      and meter.total == 0
  }

  claim if succeeds {
    last sample_until_end(_, _, _, _) returned watched and result.samples == watched.0
  }

  root = procfs.status(pid) else fail error.other("there's no process {pid}")
  thread = procfs.living_thread(root) else fail error.other("process {pid} has already ended")
  if procfs.offsets_in(settings.input, thread) is none {
    fail error.other("process {pid}'s open files are hidden, so run this as its user or as root")
  }

  sockets.receive_signals(stop_signals, signals => {
    Log.line("slowpart: watching process {pid} until it ends, or until Ctrl-C")
    var members = Family.of(root.usage.id)
    meter = Meter.starting_from(members.read().map(status => status.usage))
    (samples, is_interrupted) = sample_until_end(root.usage.id, meter, settings, signals)
    Trace { was_attached: true, ending: if is_interrupted { :interrupted } else { :gone }, samples }
  })
}

// The child isn't reaped until afterward, so the last sample has its final counts.
fn sample_child(
  child: exec.Child,
  settings: Settings,
  signals: sockets.SignalQueue,
) -> (Samples, Bool) {
  // All of its time counts, from the start.
  claim before sample_until_end(_, meter, _, _) { meter.first.is_empty() and meter.total == 0 }

  root = procfs.status(Exec.pid(child)) else fail error.other("the program isn't shown in /proc")
  sample_until_end(root.usage.id, Meter.starting_from([]), settings, signals)
}

fn finish(child: exec.Child, is_interrupted: Bool) -> Ending {
  if is_interrupted {
    // A Ctrl-C has reached the child too, which may be about to exit by itself.
    if tasks.limit_waits(1s, () => exec.wait_for_end(child)) is :timed_out {
      _ = exec.stop(child, :term, 10s)
    }

    return :interrupted
  }

  match exec.wait_for_end(child) {
    :exited(code) => :exited(code)
    :killed(signal) => :killed(signal)
    :gone | :timed_out => panic("the child has ended, and nothing else waits for it")
  }
}

// Also returns whether a signal cut the watch short.
fn sample_until_end(
  root: ProcessId,
  take initial_meter: Meter,
  settings: Settings,
  signals: sockets.SignalQueue,
) -> (Samples, Bool) {
  // Each reading of the family goes through the meter, and its total goes into a sample.
  claim before Meter.update(_, usages) {
    last Family.read(_) returned statuses and usages == statuses.map(status => status.usage)
  }

  claim before trace.add_sample(_, sample) {
    last Meter.update(_, _) returned total and sample.ticks == total
  }

  claim if succeeds {
    last Meter.update(_, _) returned total
      and result.0.last() is some(sample)
      and sample.ticks == total
  }

  // The last sample has every tick that the family has shown since the meter was started.
  claim if succeeds {
    last Family.read(_) returned statuses
      and result.0.last() is some(sample)
      and sample.ticks
        >= shown(statuses.map(status => status.usage)) - shown((old initial_meter).first)
  }

  began = Clock.monotonic()
  var members = Family.of(root), meter = initial_meter, follower = Follower.new()
  var samples = List<Sample>()
  loop {
    statuses = members.read()
    usages = statuses.map(status => status.usage)
    busy = meter.busy_in(usages)
    ticks = meter.update(usages)
    living = living_threads(statuses)
    var memory: Size = 0
    for _, thread in living { memory += procfs.resident_bytes(thread) }
    position = read_position(living, busy, settings.input, edit follower)
    waiting_position = follower.waiting_position()
    elapsed_ms = (Clock.monotonic() - began).ms()
    trace.add_sample(edit samples, Sample { elapsed_ms, ticks, position, memory, waiting_position })

    if not living.has(root) { return (samples, false) }
    if pause(settings.interval, root, signals) is :interrupted { return (samples, true) }
  }
}

type Wakening = due | interrupted

// Waits for the next sample, which is due at once if the process ends.
fn pause(interval: Duration, root: ProcessId, signals: sockets.SignalQueue) -> Wakening {
  var left = interval
  loop {
    if signals.next(wait: min(left, max_nap)) is not none { return :interrupted }
    if left <= max_nap { return :due }
    left -= max_nap
    status = procfs.status(root.pid) else return :due
    if status.usage.id != root or status.stage is not :alive { return :due }
  }
}

// A thread of each process that hasn't ended.
fn living_threads(statuses: [Status]) -> Map<ProcessId, Thread> {
  var living = Map<ProcessId, Thread>()
  for status in statuses {
    if procfs.living_thread(status) is some(thread) { living[status.usage.id] = thread }
  }

  living
}

fn read_position(
  living: Map<ProcessId, Thread>,
  busy: Set<ProcessId>,
  input: io.Stat,
  edit follower: Follower,
) -> Position {
  var is_any_hidden = false
  offsets = snapshot(() => {
    var seen: Offsets = Map()
    for process, thread in living {
      found = procfs.offsets_in(input, thread) else {
        is_any_hidden = true
        continue
      }

      for (number, offset) in found { seen[Descriptor { process, number }] = offset }
    }

    seen
  })

  position = follower.update(offsets, busy)
  if position is :closed and is_any_hidden { :unclear } else { position }
}
