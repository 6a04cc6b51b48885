// One extract for all the suspects, which has each of their records once.
import ./analysis { Analysis }
import ./input { Input }
import ./range { Range }

pub fn contents(input: Input, analysis: Analysis) -> List<u8> {
  claim never uses files except [files.read]

  var bytes = List<u8>()
  for piece in pieces(analysis) { bytes.extend(input.read(piece)) }
  bytes
}

// The ranges of the input that make it up, in order.
fn pieces(analysis: Analysis) -> List<Range> {
  extracts = analysis.listings.map(listing => listing.extract.range)

  // A byte-order mark is only that at the start of a file. Elsewhere it would be part of a field.
  marked = if extracts.any(extract => extract.from == 0) { analysis.marked } else { none }
  first = (analysis.header else marked)?.range else Range { from: 0, to: 0 }

  // Whatever followed an unended record would become part of it, so that's left until last.
  end = analysis.unended?.range.from else analysis.profile.input_size
  ended = extracts.map(extract => Range { from: min(extract.from, end), to: min(extract.to, end) })
  without_repeats([first] + ended + extracts)
}

// The bytes of each range in turn, but for those that an earlier range has.
fn without_repeats(ranges: [Range]) -> List<Range> {
  // The bytes from one cut to the next are all in the same ranges, so they're taken together.
  var cuts = ranges.map(range => range.from) + ranges.map(range => range.to)
  cuts.sort()
  cuts.dedup()

  var is_taken = List.filled(cuts.size, false), pieces = List<Range>()
  for range in ranges {
    first = cuts.partition_point(cut => cut < range.from)
    end = cuts.partition_point(cut => cut < range.to)
    for at in first..end {
      if not is_taken[at] { pieces.push(Range { from: cuts[at], to: cuts[at + 1] }) }
      is_taken[at] = true
    }
  }

  pieces
}
