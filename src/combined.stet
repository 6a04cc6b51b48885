// Makes one extract for all the suspects, which has each of their records once. combined_spec.stet
// is its specification.
part combined_spec, proofs/combined

import ./analysis { Analysis }
import ./input { Input }
import ./range { Range }
import ./records { Format, Span }

pub fn contents(input: Input, analysis: Analysis) -> List<u8> {
  claim never uses files except [files.read]
  claim every source: List<u8> {
    if succeeds and input.holds(source) and analysis.describes(source) {
      is_combined(result, source, analysis)
    }
  }

  pieces = pieces_of(analysis)
  var bytes = List<u8>()
  bytes.reserve(pieces.sum(piece => piece.size()))
  for done, piece in pieces {
    invariant every source: List<u8> {
      if input.holds(source) and analysis.describes(source) {
        bytes == joined(pieces[..done], source)
      }
    }

    bytes.extend(input.read(piece))
  }

  bytes
}

// The ranges of the input that make it up, in order.
fn pieces_of(analysis: Analysis) -> List<Range> {
  claim every source: List<u8> {
    if analysis.describes(source) {
      has_each_once(result, analysis)
        and are_in_turn(result, analysis)
        and are_whole(result, source, analysis.settings.format)
    }
  }

  ranges = wanted(analysis)
  pieces = without_repeats(ranges)
  prove every piece in pieces {
    every offset in piece.from..piece.to { covers(ranges, offset) }
  }

  prove every source: List<u8> {
    if analysis.describes(source) {
      are_in_turn(pieces, analysis) and are_records(pieces, source, analysis.settings.format)
    }
  }

  prove every source: List<u8> {
    if analysis.describes(source) { are_whole(pieces, source, analysis.settings.format) }
  } by {
    if analysis.describes(source) { only_the_last_is_unended(pieces, source, analysis) }
  }

  pieces
}

// The ranges that have to go in, in order, though they may overlap.
fn wanted(analysis: Analysis) -> List<Range> {
  claim every source: List<u8> {
    if analysis.describes(source) { are_records(result, source, analysis.settings.format) }
  }

  claim every source: List<u8>, offset: Int {
    if analysis.describes(source) { covers(result, offset) == is_wanted(analysis, offset) }
  }

  spec count = analysis.listings.size
  claim every source: List<u8>, offset: Int {
    if analysis.describes(source) and covers(result, offset) {
      turn(analysis, offset)
        == if rank(result, offset) > count { count + 1 } else { rank(result, offset) - 1 }
    }
  }

  extracts = analysis.listings.map(listing => listing.extract.range)

  // A byte-order mark is only that at the start of a file. Elsewhere it would be part of a field.
  marked = if extracts.any(extract => extract.from == 0) { analysis.index.marked } else { none }
  first = (analysis.index.header else marked)?.range else Range { from: 0, to: 0 }

  // Whatever followed an unended record would become part of it. So it's cut off each extract, and
  // goes last if any had it.
  input_size = analysis.profile.input_size
  end = analysis.index.unended?.range.from else input_size
  ended = extracts.map(extract => Range { from: min(extract.from, end), to: min(extract.to, end) })
  has_unended = extracts.any(extract => extract.to > end)
  last = Range { from: end, to: if has_unended { input_size } else { end } }
  spec listed = extracts
  ranges = [first] + ended + [last]
  prove every offset: Int {
    if covers(listed, offset) and not first.has(offset) {
      if offset < end {
        rank(ranges, offset) == 1 + rank(listed, offset)
      } else {
        rank(ranges, offset) > count
      }
    }
  }

  prove every source: List<u8>, offset: Int {
    if analysis.describes(source) {
      covers(ranges, offset) == (first.has(offset) or covers(listed, offset))
    }
  }

  ranges
}

spec fn covers(ranges: [Range], offset: Int) -> Bool {
  any range in ranges { range.has(offset) }
}

spec fn is_an_end(ranges: [Range], offset: Int) -> Bool {
  any range in ranges { offset == range.from or offset == range.to }
}

// Whether one byte is in an earlier range than another, or is earlier in the same range.
spec fn precedes(ranges: [Range], one: Int, other: Int) -> Bool {
  rank(ranges, one) < rank(ranges, other)
    or (rank(ranges, one) == rank(ranges, other) and one < other)
}

// The bytes of each range in turn, but for those that an earlier range has.
fn without_repeats(ranges: [Range]) -> List<Range> {
  claim every offset: Int {
    copies(result, offset) == if covers(ranges, offset) { 1 } else { 0 }
  }

  claim every piece in result {
    piece.from < piece.to and is_an_end(ranges, piece.from) and is_an_end(ranges, piece.to)
  }

  claim every piece in result {
    every offset in piece.from..piece.to { rank(ranges, offset) == rank(ranges, piece.from) }
  }

  claim every later in 0..result.size {
    every earlier in 0..later { precedes(ranges, result[earlier].from, result[later].from) }
  }

  // The bytes from one cut to the next are all in the same ranges, so they're taken together.
  cuts = ends_of(ranges)
  var is_taken = List.filled(cuts.size, false), pieces = List<Range>()
  for index, range in ranges {
    invariant every offset: Int {
      copies(pieces, offset) == if rank(ranges, offset) < index { 1 } else { 0 }
    }

    invariant every later in 0..pieces.size {
      every earlier in 0..later { precedes(ranges, pieces[earlier].from, pieces[later].from) }
    }

    first = cuts.partition_point(cut => cut < range.from)
    end = cuts.partition_point(cut => cut < range.to)
    prove first <= end < cuts.size and cuts[first] == range.from and cuts[end] == range.to
    for at in first..end {
      invariant every cut in 0..cuts.size {
        is_taken[cut] == is_done(ranges, index, cuts[at], cuts[cut])
      }

      invariant every offset: Int {
        copies(pieces, offset) == if is_done(ranges, index, cuts[at], offset) { 1 } else { 0 }
      }

      invariant every piece in pieces {
        is_between(cuts, piece) and is_done(ranges, index, cuts[at], piece.from)
      }

      prove every offset in cuts[at]..cuts[at + 1] {
        rank(ranges, offset) == rank(ranges, cuts[at])
      }

      if not is_taken[at] { pieces.push(Range { from: cuts[at], to: cuts[at + 1] }) }
      is_taken[at] = true
    }
  }

  pieces
}

// Whether a byte has been taken, once the range at `index` has been followed as far as `reached`.
spec fn is_done(ranges: [Range], index: Int, reached: Int, offset: Int) -> Bool {
  rank(ranges, offset) < index or (rank(ranges, offset) == index and offset < reached)
}

spec fn is_between(cuts: [Size], piece: Range) -> Bool {
  any at in 0..cuts.size - 1 { piece.from == cuts[at] and piece.to == cuts[at + 1] }
}

fn ends_of(ranges: [Range]) -> List<Size> {
  claim every later in 0..result.size {
    every earlier in 0..later { result[earlier] < result[later] }
  }

  claim every range in ranges { result.has(range.from) and result.has(range.to) }
  claim every cut in result { is_an_end(ranges, cut) }

  var cuts: List<Size> = ranges.map(range => range.from) + ranges.map(range => range.to)
  cuts.sort()
  cuts.dedup()
  cuts
}
