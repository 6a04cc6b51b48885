// Says what a combined extract has to be, for claims to use.
part of combined

spec fn is_in(span: Span?, offset: Int) -> Bool {
  span is some(records) and records.range.has(offset)
}

spec fn copies(pieces: [Range], offset: Int) -> Int { pieces.count(piece => piece.has(offset)) }

// Which of the ranges is the first to have this byte.
spec fn rank(ranges: [Range], offset: Int) -> Int {
  ranges.find_where(range => range.has(offset)) else ranges.size
}

// A byte's place in the order. The header or a marked record is first, and an unended one is last.
// Any other goes with the first extract that has it.
spec fn turn(analysis: Analysis, offset: Int) -> Int {
  if is_in(analysis.index.header, offset) or is_in(analysis.index.marked, offset) { return -1 }
  if is_in(analysis.index.unended, offset) { return analysis.listings.size + 1 }
  rank(analysis.listings.map(listing => listing.extract.range), offset)
}

spec fn is_wanted(analysis: Analysis, offset: Int) -> Bool {
  is_in(analysis.index.header, offset)
    or any listing in analysis.listings { listing.extract.range.has(offset) }
}

// Each byte of the header and of the numbered extracts is there once, and no other is.
spec fn has_each_once(pieces: [Range], analysis: Analysis) -> Bool {
  every offset: Int {
    copies(pieces, offset) == if is_wanted(analysis, offset) { 1 } else { 0 }
  }
}

spec fn are_records(ranges: [Range], source: [u8], format: Format) -> Bool {
  every range in ranges {
    range.to <= source.size
      and format.is_boundary(source, range.from)
      and format.is_boundary(source, range.to)
  }
}

// No record is cut, and none runs into the next.
spec fn are_whole(pieces: [Range], source: [u8], format: Format) -> Bool {
  are_records(pieces, source, format)
    and every index in 0..pieces.size - 1 { format.is_ended_at(source, pieces[index].to) }
}

// Bytes go by their turns, and otherwise as they are in the input.
spec fn are_in_turn(pieces: [Range], analysis: Analysis) -> Bool {
  (every piece in pieces {
    every offset in piece.from..piece.to { turn(analysis, offset) == turn(analysis, piece.from) }
  })
    and every later in 0..pieces.size {
      every earlier in 0..later {
        (one, other) = (pieces[earlier].from, pieces[later].from)
        turn(analysis, one) < turn(analysis, other)
          or (turn(analysis, one) == turn(analysis, other) and one < other)
      }
    }
}

spec fn joined(pieces: [Range], source: [u8]) -> [u8] {
  pieces.flat_map(piece => source[min(piece.from, source.size)..min(piece.to, source.size)])
}

// Whether the bytes are the combined extract for this analysis of the source.
pub spec fn is_combined(bytes: [u8], source: [u8], analysis: Analysis) -> Bool {
  any pieces: List<Range> {
    bytes == joined(pieces, source)
      and has_each_once(pieces, analysis)
      and are_whole(pieces, source, analysis.settings.format)
      and are_in_turn(pieces, analysis)
  }
}
