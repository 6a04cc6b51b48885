// Says where the records and lines of a file's contents are, for claims to use.
part of records

spec fn mark_size(contents: [u8]) -> Int {
  if contents.size >= 3 and contents[0] == 0xef and contents[1] == 0xbb and contents[2] == 0xbf {
    3
  } else {
    0
  }
}

spec fn Format.state_due(self, before: State, byte: u8) -> State {
  is_quote = byte == '"' and @has_quotes
  if before is :quoted {
    return if byte == '"' { :after_quote } else { :quoted }
  }

  if is_quote and before is not :bare { return :quoted }
  if byte == '\n' or byte == @separator { :field_start } else { :bare }
}

// The state just before the byte at this offset.
spec fn Format.state_at(self, contents: [u8], offset: Int) -> State {
  if not (mark_size(contents) < offset <= contents.size) { return :field_start }
  @state_due(@state_at(contents, offset - 1), contents[offset - 1])
}

// Records meet after each line break that isn't in a quoted field.
pub spec fn Format.is_boundary(self, contents: [u8], offset: Int) -> Bool {
  offset == 0
    or offset == contents.size
    or (0 < offset < contents.size
      and contents[offset - 1] == '\n'
      and @state_at(contents, offset) is not :quoted)
}

pub spec fn line_at(contents: [u8], offset: Int) -> Int {
  1 + contents[..offset.clamp(0, contents.size)].count(byte => byte == '\n')
}

// Whether the span is one or more whole records, and has their line numbers.
pub spec fn Format.is_whole(self, contents: [u8], span: Span) -> Bool {
  span.range.from < span.range.to <= contents.size
    and @is_boundary(contents, span.range.from)
    and @is_boundary(contents, span.range.to)
    and span.first_line == line_at(contents, span.range.from)
    and span.last_line == line_at(contents, span.range.to - 1)
}

pub spec fn Format.is_record(self, contents: [u8], span: Span) -> Bool {
  @is_whole(contents, span)
    and every offset in span.range.from + 1..span.range.to { not @is_boundary(contents, offset) }
}

// Whether the span is just the records that touch the range, each of them whole.
pub spec fn Format.rounds_out(self, contents: [u8], range: Range, span: Span) -> Bool {
  @is_whole(contents, span)
    and span.range.from <= range.from
    and range.to <= span.range.to
    and (every offset in span.range.from + 1..range.from + 1 { not @is_boundary(contents, offset) })
    and every offset in range.to..span.range.to { not @is_boundary(contents, offset) }
}

// The header is the first record, if the format has one and the contents aren't empty.
pub spec fn Format.is_header(self, contents: [u8], header: Span?) -> Bool {
  span = header else return not @has_header or contents.is_empty()
  @has_header and span.range.from == 0 and @is_record(contents, span)
}

// Whether there's a line ending just before this offset, so that another record could start there.
pub spec fn Format.is_ended_at(self, contents: [u8], offset: Int) -> Bool {
  0 < offset <= contents.size
    and contents[offset - 1] == '\n'
    and @state_at(contents, offset) is not :quoted
}

// `marked` is the first record, if it begins with a byte-order mark.
pub spec fn Format.is_marked(self, contents: [u8], marked: Span?) -> Bool {
  span = marked else return mark_size(contents) == 0
  mark_size(contents) > 0 and span.range.from == 0 and @is_record(contents, span)
}

// `unended` is the last record, if it has no line ending.
pub spec fn Format.is_unended(self, contents: [u8], unended: Span?) -> Bool {
  span = unended else return contents.is_empty() or @is_ended_at(contents, contents.size)
  not @is_ended_at(contents, contents.size)
    and span.range.to == contents.size
    and @is_record(contents, span)
}
