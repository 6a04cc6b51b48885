fn usage(pid: Int, own: Size, reaped: Size = 0) -> Usage {
  Usage { id: ProcessId { pid, started: 1 }, own, reaped }
}

fn totals(readings: [List<Usage>]) -> List<Int> {
  var meter = Meter.starting_from([]), seen = List<Int>()
  for family in readings {
    meter.update(family)
    seen.push(meter.total)
  }

  seen
}

test "a child isn't counted again when it's reaped" {
  expect totals([[usage(1, 2), usage(2, 10)], [usage(1, 3, 14)]]) == [12, 17]
}

test "nor if it was reaped between the readings of its parent and itself" {
  expect totals([[usage(1, 2), usage(2, 10)], [usage(1, 2)], [usage(1, 2, 14)]]) == [12, 12, 16]
}

test "children that were never seen are counted" {
  expect totals([[usage(1, 0)], [usage(1, 0, 5)], [usage(1, 1, 9)]]) == [0, 5, 10]
}

test "an orphan's ticks stay counted after it ends" {
  expect totals([[usage(1, 1), usage(2, 30)], [usage(1, 4)]]) == [31, 34]
}

test "time from before an attach is left out" {
  var meter = Meter.starting_from([usage(1, 100, 7), usage(2, 50)])
  meter.update([usage(1, 101, 59)])
  expect meter.total == 3
}

type Event = parent_works | child_works | child_replaced | sample

test "the total ends up as what was really used" (events: List<Event>) {
  var meter = Meter.starting_from([]), parent = usage(1, 0), child = usage(2, 0), used = 0
  for event in events + [:sample] {
    match event {
      :parent_works => {
        parent.own += 1
        used += 1
      }
      :child_works => {
        child.own += 1
        used += 1
      }
      :child_replaced => {
        parent.reaped += child.own
        child = usage(child.id.pid + 1, 0)
      }
      :sample => {
        meter.update([parent, child])
        expect meter.total == used
      }
    }
  }
}
