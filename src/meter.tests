// Process 1 is the root, and 0 is outside the family.
fn usage(pid: Int, own: Size, reaped: Size = 0, parent: Int = 1) -> Usage {
  Usage {
    id: ProcessId { pid, started: 1 },
    parent: if pid == 1 { 0 } else { parent },
    own,
    reaped,
  }
}

fn totals(readings: [List<Usage>]) -> List<Int> {
  var meter = Meter.starting_from([]), seen = List<Int>()
  for family in readings {
    meter.update(family)
    seen.push(meter.total)
  }

  seen
}

test "a child isn't counted again when it's reaped" {
  expect totals([[usage(1, 2), usage(2, 10)], [usage(1, 3, 14)]]) == [12, 17]
}

test "a child isn't counted again if it's reaped between the readings of its parent and itself" {
  expect totals([[usage(1, 2), usage(2, 10)], [usage(1, 2)], [usage(1, 2, 14)]]) == [12, 12, 16]
}

test "children that were never seen are counted" {
  expect totals([[usage(1, 0)], [usage(1, 0, 5)], [usage(1, 1, 9)]]) == [0, 5, 10]
}

test "an orphan's ticks stay counted after it ends" {
  expect totals([[usage(1, 1), usage(2, 30)], [usage(1, 4)]]) == [31, 34]
}

test "an orphan's ticks don't hide those of children that were never seen" {
  expect totals([[usage(1, 0), usage(2, 30, parent: 0)], [usage(1, 0, 5)], [usage(1, 0, 9)]])
    == [30, 35, 39]
}

test "a child that nobody waited for hides no ticks for long, even while others come and go" {
  expect totals([
    [usage(1, 0), usage(2, 30)],
    [usage(1, 0), usage(3, 0)],
    [usage(1, 0), usage(4, 0)],
    [usage(1, 0, 5), usage(5, 0)],
  ]) == [30, 30, 30, 35]
}

test "a grandchild isn't counted again if it and then its parent are reaped during readings" {
  expect totals([
    [usage(1, 0), usage(2, 1), usage(3, 30, parent: 2)],
    [usage(1, 0), usage(2, 1)],
    [usage(1, 0)],
    [usage(1, 0, 33)],
  ]) == [31, 31, 31, 33]
}

test "a reused pid is another process" {
  reborn = Usage { ..usage(2, 4), id: ProcessId { pid: 2, started: 9 } }
  expect totals([[usage(1, 0), usage(2, 10)], [usage(1, 0, 10), reborn]]) == [10, 14]
}

test "time from before an attach is left out" {
  var meter = Meter.starting_from([usage(1, 100, 7), usage(2, 50)])
  meter.update([usage(1, 101, 59)])
  expect meter.total == 3
}

test "a process is busy if it or a child that it reaped has used ticks since the last reading" {
  meter = Meter.starting_from([usage(1, 5), usage(2, 5), usage(3, 5)])
  busy = meter.busy_in([usage(1, 5), usage(2, 6), usage(3, 5, 1), usage(4, 1), usage(5, 0)])
  expect busy.map(id => id.pid) == [2, 3, 4]
}

type Event = parent_works | child_works | child_replaced | sample

test "the total ends up as what was really used" (events: List<Event>) {
  var meter = Meter.starting_from([]), parent = usage(1, 0), child = usage(2, 0), used = 0
  for event in events + [:sample] {
    match event {
      :parent_works => {
        parent.own += 1
        used += 1
      }
      :child_works => {
        child.own += 1
        used += 1
      }
      :child_replaced => {
        parent.reaped += child.own
        child = usage(child.id.pid + 1, 0)
      }
      :sample => {
        meter.update([parent, child])
        expect meter.total == used
      }
    }
  }
}

// A model of Linux's accounts for a whole tree of processes, and of a watcher that reads them one
// at a time while they change.
type World {
  // Oldest first, so the root is first and parents come before their children.
  processes: List<Usage> = [usage(1, 0)],
  next_pid: Int = 2,
  used: Int = 0,
  // Whether orphans go to the root, as they do if it's a subreaper.
  adopts: Bool,
  meter: Meter = Meter.starting_from([]),
  reading: List<Usage> = [],
}

// Each number picks a process.
type Step =
  | fork(u8)
  | work(u8)
  | end(u8)
  | leave_orphans(u8)
  | brief_child(u8)
  | read_one
  | read_all

fn World.read_one(edit self) {
  last_read = @reading.last()?.id.pid else 0
  if @processes.first_where(process => process.id.pid > last_read) is some(process) {
    @reading.push(process)
  } else {
    @meter.update(replace(edit @reading, []))
    expect @meter.total <= @used
  }
}

// Finishes any reading that's under way, and then makes one during which nothing changes.
fn World.read_all(edit self) {
  while not @reading.is_empty() { @read_one() }
  @meter.update(@processes)
}

fn World.leave_orphans(edit self, pid: Int) {
  for edit child in @processes {
    if child.parent == pid {
      child.parent = if @adopts { 1 } else { 0 }
    }
  }
}

fn World.end(edit self, index: Int, is_waited_for: Bool) {
  if index == 0 { return }
  ended = @processes.remove(index)
  @leave_orphans(ended.id.pid)
  for edit parent in @processes {
    if is_waited_for and parent.id.pid == ended.parent { parent.reaped += ended.own + ended.reaped }
  }
}

fn World.pick(self, choice: u8) -> Int { Int(choice) % @processes.size }

// If `is_tidy`, no process takes ticks out of the family before they've been seen. Otherwise
// orphans end at any time, and even pids ignore SIGCHLD.
fn World.step(edit self, step: Step, is_tidy: Bool) {
  match step {
    :fork(choice) => {
      @processes.push(usage(@next_pid, 0, parent: @processes[@pick(choice)].id.pid))
      @next_pid += 1
    }
    :work(choice) => {
      @processes[@pick(choice)].own += 3
      @used += 3
    }
    :end(choice) => {
      parent = @processes[@pick(choice)].parent
      if is_tidy and parent == 0 { @read_all() }
      @end(@pick(choice), is_tidy or parent % 2 == 1)
    }
    :leave_orphans(choice) => @leave_orphans(@processes[@pick(choice)].id.pid)
    :brief_child(choice) => {
      @processes[@pick(choice)].reaped += 1
      @used += 1
    }
    :read_one => @read_one()
    :read_all => @read_all()
  }
}

// Three generations, two branches, and some ticks in each process.
fn grown_world(adopts: Bool) -> World {
  var world = World { adopts }
  for parent in [u8(0), 0, 1, 1, 3] { world.step(:fork(parent), true) }
  for process in 0..6 { world.step(:work(u8(process)), true) }
  world.read_all()
  world
}

test "a whole tree's total is what it really used" (steps: List<Step>, adopts: Bool) {
  var world = grown_world(adopts)
  for step in steps + [:read_all] {
    world.step(step, true)
    if step is :read_all { expect world.meter.total == world.used }
  }
}

test "children that go unreaped are never counted twice, and hide nothing two readings later" (
  untidy: List<Step>,
  later: List<Step>,
  adopts: Bool,
) {
  var world = grown_world(adopts)
  for step in untidy + [:read_all, :read_all] { world.step(step, false) }
  missed = world.used - world.meter.total
  expect missed >= 0
  for step in later + [:brief_child(0), :read_all] { world.step(step, true) }
  expect world.meter.total + missed == world.used
}
