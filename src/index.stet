// Turns byte ranges into whole records and line numbers, with one pass over the input.
import ./input { Input }
import ./range { Range }
import ./records { Format, Span }

pub type Index {
  // The record that holds each of the offsets that were asked for.
  holders: Map<Int, Span>,
  pub readonly header: Span?,
  pub readonly line_count: Size,
  // The last record, if a quote in it is never closed.
  pub readonly unclosed: Span?,
}

pub fn Index.of(input: Input, format: Format, ranges: [Range]) -> Index {
  require every range in ranges { range.from < range.to }

  var wanted = List<Int>()
  for range in ranges { wanted.extend([range.from, range.to - 1]) }
  wanted.sort()

  var holders = Map<Int, Span>(), next = 0, header: Span? = none, last: Span? = none
  var splitter = input.splitter(format)
  while input.next_record(edit splitter) is some(span) {
    if last is none and format.has_header { header = span }
    last = span
    while next < wanted.size and wanted[next] < span.range.to {
      holders[wanted[next]] = span
      next += 1
    }
  }

  input.check_unchanged()
  Index {
    holders,
    header,
    line_count: last?.last_line else 0,
    unclosed: if splitter.is_in_quotes() { last } else { none },
  }
}

// The records that touch one of the ranges that the index was made for.
pub fn Index.span_of(self, range: Range) -> Span {
  first = @holders.get(range.from) else panic("the range was indexed")
  last = @holders.get(range.to - 1) else panic("the range was indexed")
  Span {
    range: Range { from: first.range.from, to: last.range.to },
    first_line: first.first_line,
    last_line: last.last_line,
  }
}
