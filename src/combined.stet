// One extract for all the suspects, which has each of their records once.
import ./range { Range }

// The bytes of each range in turn, but for those that an earlier range has.
fn without_repeats(ranges: [Range]) -> List<Range> {
  // The bytes from one cut to the next are all in the same ranges, so they're taken together.
  var cuts = ranges.map(range => range.from) + ranges.map(range => range.to)
  cuts.sort()
  cuts.dedup()

  var is_taken = List.filled(cuts.size, false), pieces = List<Range>()
  for range in ranges {
    first = cuts.partition_point(cut => cut < range.from)
    end = cuts.partition_point(cut => cut < range.to)
    for at in first..end {
      if not is_taken[at] { pieces.push(Range { from: cuts[at], to: cuts[at + 1] }) }
      is_taken[at] = true
    }
  }

  pieces
}
