// Turns byte ranges into whole records and line numbers, with one pass over the input.
import ./input { Input }
import ./range { Range }
import ./records { Format, Span, byte_order_mark, line_at }

pub type Index {
  // The record that holds each of the offsets that were asked for.
  holders: Map<Int, Span>,
  pub readonly header: Span?,
  pub readonly line_count: Size,
  // The last record, if a quote in it is never closed.
  pub readonly unclosed: Span?,
  // The first record, if it begins with a byte-order mark.
  pub readonly marked: Span?,
  // The last record, if it has no line ending outside quotes.
  pub readonly unended: Span?,
}

spec fn are_right(holders: Map<Int, Span>, contents: [u8], format: Format) -> Bool {
  every offset, span in holders { format.is_record(contents, span) and span.range.has(offset) }
}

pub spec fn Index.describes(self, contents: [u8], format: Format) -> Bool {
  are_right(@holders, contents, format)
    and format.is_header(contents, @header)
    and format.is_marked(contents, @marked)
    and format.is_unended(contents, @unended)
    and @line_count == if contents.is_empty() { 0 } else { line_at(contents, contents.size - 1) }
}

pub fn Index.of(input: Input, format: Format, ranges: [Range]) -> Index {
  require every range in ranges { range.from < range.to }
  claim never uses files except [files.read]
  claim every contents: List<u8> {
    if succeeds and input.holds(contents) { result.describes(contents, format) }
  }

  var wanted = List<Int>()
  for range in ranges {
    invariant every offset in wanted { offset >= 0 }

    wanted.extend([range.from, range.to - 1])
  }

  wanted.sort()

  var holders = Map<Int, Span>(), next = 0, first: Span? = none, last: Span? = none
  var splitter = input.splitter(format)
  while input.next_record(edit splitter) is some(span) {
    invariant splitter.format == format and splitter.end == input.size()
    invariant 0 <= next <= wanted.size and (next == wanted.size or wanted[next] >= splitter.start)
    invariant (last?.range.to else 0) == splitter.start
    invariant (first is none) == (last is none)
    invariant every contents: List<u8> {
      if input.holds(contents) {
        splitter.agrees_with(contents)
          and are_right(holders, contents, format)
          and (if last is some(latest) { format.is_record(contents, latest) })
          and if first is some(earliest) {
            format.is_record(contents, earliest) and earliest.range.from == 0
          }
      }
    }

    if first is none { first = span }
    last = span
    while next < wanted.size and wanted[next] < span.range.to {
      invariant 0 <= next <= wanted.size
        and (next == wanted.size or wanted[next] >= span.range.from)
      invariant every contents: List<u8> {
        if input.holds(contents) { are_right(holders, contents, format) }
      }

      holders[wanted[next]] = span
      next += 1
    }
  }

  head = input.read(Range { from: 0, to: min(byte_order_mark.size, input.size()) })
  tail = input.read(Range { from: max(input.size() - 1, 0), to: input.size() })
  input.check_unchanged()
  Index {
    holders,
    header: if format.has_header { first } else { none },
    line_count: last?.last_line else 0,
    unclosed: if splitter.is_in_quotes() { last } else { none },
    marked: if head.starts_with(byte_order_mark) { first } else { none },
    unended: if splitter.is_in_quotes() or not tail.ends_with("\n") { last } else { none },
  }
}

// The records that touch one of the ranges that the index was made for.
pub fn Index.span_of(self, range: Range) -> Span {
  claim every contents: List<u8>, format: Format {
    if @describes(contents, format) and range.from < range.to {
      format.rounds_out(contents, range, result)
    }
  }

  first = @holders.get(range.from) else panic("the range was indexed")
  last = @holders.get(range.to - 1) else panic("the range was indexed")
  Span {
    range: Range { from: first.range.from, to: last.range.to },
    first_line: first.first_line,
    last_line: last.last_line,
  }
}
