part of meter

spec fn ticks_if(usage: Usage, id: ProcessId) -> Int {
  if usage.id == id { usage.own + usage.reaped } else { 0 }
}

spec fn ticks_in(family: [Usage], id: ProcessId) -> Int { family.sum(usage => ticks_if(usage, id)) }

// What the earlier reading showed for the processes that are in both.
spec fn still_there(earlier: [Usage], later: [Usage]) -> Int {
  earlier.sum(usage => if is_in(usage.id, later) { usage.own + usage.reaped } else { 0 })
}

proof fn finds_ticks(family: [Usage], id: ProcessId) {
  require has_no_repeats(family)
  claim if not is_in(id, family) { ticks_in(family, id) == 0 }
  claim every usage in family {
    if usage.id == id { ticks_in(family, id) == usage.own + usage.reaped }
  }

  if family.size > 0 { finds_ticks(family[..family.size - 1], id) }
}

proof fn carried_over(earlier: [Usage], later: [Usage]) {
  require has_no_repeats(later)
  claim later.sum(now => ticks_in(earlier, now.id)) == still_there(earlier, later)

  if later.last() is some(last) {
    rest = later[..later.size - 1]
    carried_over(earlier, rest)
  }
}

proof fn three_fates(earlier: [Usage], later: [Usage]) {
  claim shown(earlier)
    == still_there(earlier, later)
      + left_to_parents(earlier, later)
      + left_with_orphans(earlier, later)
}
