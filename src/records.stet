// Splits the input into records and fields. It works on bytes and accepts anything, since the
// records that slow an importer down are often the malformed ones.
part layout, proofs/records

import ./range { Range }

pub const byte_order_mark = "\u{feff}"

// With `has_quotes`, a field that begins with " runs to the next " that isn't doubled, and may hold
// separators and line breaks. A quote anywhere else is an ordinary byte.
pub data Format { separator: u8, has_quotes: Bool, has_header: Bool }

type State = field_start | bare | quoted | after_quote

fn Format.next_state(self, state: State, byte: u8) -> State {
  match state {
    :quoted => if byte == '"' { :after_quote } else { :quoted }
    :field_start | :after_quote if byte == '"' and @has_quotes => :quoted
    else => if byte == @separator or byte == '\n' { :field_start } else { :bare }
  }
}

// Most lines have no quote, and needn't be followed a byte at a time.
fn Format.state_after(self, start: State, bytes: [u8]) -> State {
  claim result == @fold(start, bytes)

  last = bytes.last() else return start
  if not bytes.has('"') {
    proof fold_without_quotes(self, start, bytes[..bytes.size - 1])
    return @next_state(start, last)
  }

  var state = start
  for byte in bytes { state = @next_state(state, byte) }

  state
}

// Some whole records. Lines count from 1, and the header is one of them.
pub data Span { range: Range, first_line: Size, last_line: Size }

// `bytes` includes the line ending, if there is one.
pub data Record { span: Span, bytes: [u8] }

fn without_mark(bytes: [u8], offset: Size) -> [u8] {
  if offset == 0 { bytes.strip_prefix(byte_order_mark) else bytes } else { bytes }
}

// Calls `visit` with each field's column and contents. A field loses its outer quotes, but is
// otherwise as it's written.
pub fn Record.each_field(self, format: Format, visit: fn(Size, [u8])) {
  var text = without_mark(@bytes, @span.range.from)
  if text.strip_suffix("\n") is some(line) { text = line.strip_suffix("\r") else line }

  var state: State = :field_start, column = 0, start = 0
  for index, byte in text {
    state = format.next_state(state, byte)
    if state is :field_start {
      visit(column, format.unquoted(text[start..index]))
      column += 1
      start = index + 1
    }
  }

  visit(column, format.unquoted(text[start..]))
}

fn Format.unquoted(self, field: [u8]) -> [u8] {
  is_quoted = @has_quotes and field.size >= 2 and field[0] == '"' and field[field.size - 1] == '"'
  if is_quoted { field[1..field.size - 1] } else { field }
}

// Finds the records in a range of the input, whose bytes arrive in chunks.
pub type Splitter {
  pub readonly format: Format,
  // The bytes that have arrived, from no later than the start of the latest record.
  held: List<u8> = [],
  held_from: Size,
  pub readonly end: Size,
  // Where the next record starts.
  pub readonly start: Size,
  first_line: Size,
  // How far that record has been followed.
  offset: Size,
  line: Size,
  state: State = :field_start,
}
  claim @held_from <= @start <= @offset <= @held_from + @held.size <= @end
  claim @offset < @end or @start == @end

// Whether it's splitting these contents, and is right about them so far.
pub spec fn Splitter.agrees_with(self, contents: [u8]) -> Bool {
  @end == contents.size
    and @held == contents[@held_from..@held_from + @held.size]
    and @format.is_boundary(contents, @start)
    and @first_line == line_at(contents, @start)
    and (every offset in @start + 1..@offset + 1 { not @format.is_boundary(contents, offset) })
    and (@offset == 0 or @offset >= mark_size(contents))
    and @state == @format.state_at(contents, @offset)
    and @line == line_at(contents, @offset)
}

// The range has to be whole records, and `line` its first line's number.
pub fn Splitter.new(format: Format, range: Range, line: Size) -> Splitter {
  start = range.from
  Splitter { format, held_from: start, end: range.to, start, first_line: line, offset: start, line }
}

// The bytes that have yet to be added.
pub fn Splitter.awaited(self) -> Range { Range { from: @held_from + @held.size, to: @end } }

pub fn Splitter.add(edit self, chunk: [u8]) {
  require chunk.size <= @awaited().size()
  claim @format == old @format and @start == old @start and @end == old @end
  claim every contents: List<u8> {
    if (old self).agrees_with(contents) and appears_at(contents, chunk, (old self).awaited().from) {
      @agrees_with(contents)
    }
  }

  @held.remove_range(0, @start - @held_from)
  @held_from = @start
  @held.extend(chunk)
}

// Returns none if there's no record left in the bytes that have arrived. The last one may have no
// line ending, or a quote that's never closed.
pub fn Splitter.next(edit self) -> Span? {
  claim @format == old @format and @end == old @end
  claim if result is some(span) {
    span.range.from == old @start and span.range.to == @start
  } else {
    @start == old @start
  }

  claim if result is none and @awaited().size() == 0 { @start == @end }
  claim every contents: List<u8> {
    if (old self).agrees_with(contents) {
      @agrees_with(contents) and if result is some(span) { @format.is_record(contents, span) }
    }
  }

  if @offset == 0 and @held.size < min(byte_order_mark.size, @end) { return none }
  while @offset < @held_from + @held.size {
    if @follow_line() is some(span) { return span }
  }

  none
}

// Moves past the next line, or as much of it as has arrived. Returns the record that this ends.
fn Splitter.follow_line(edit self) -> Span? {
  proved require @offset < @held_from + @held.size
  proved require @offset > 0 or @held.size >= min(byte_order_mark.size, @end)
  claim @format == old @format and @end == old @end and @offset > 0
  claim if result is some(span) {
    span.range.from == old @start and span.range.to == @start
  } else {
    @start == old @start
  }

  claim every contents: List<u8> {
    if (old self).agrees_with(contents) {
      @agrees_with(contents) and if result is some(span) { @format.is_record(contents, span) }
    }
  }

  rest = @held[@offset - @held_from..]
  newline = rest.find('\n')
  piece = if newline is some(index) { rest[..index + 1] } else { rest }
  text = without_mark(piece, @offset)
  spec from = @offset
  spec to = @offset + piece.size

  prove every contents: List<u8> {
    if (old self).agrees_with(contents) {
      @format.fold(@state, text) == @format.state_at(contents, to)
        and line_at(contents, to - 1) == @line
        and line_at(contents, to) == @line + (if newline is none { 0 } else { 1 })
        and (contents[to - 1] == '\n') == (newline is not none)
        and every offset in @start + 1..to { not @format.is_boundary(contents, offset) }
    }
  } by {
    if (old self).agrees_with(contents) { follows_piece(@format, contents, from, to) }
  }

  last_line = @line
  @state = @format.state_after(@state, text)
  @offset += piece.size
  if newline is not none { @line += 1 }
  if @offset < @end and (newline is none or @state is :quoted) { return none }
  span = Span { range: Range { from: @start, to: @offset }, first_line: @first_line, last_line }
  @start = @offset
  @first_line = @line
  span
}

pub fn Splitter.is_in_quotes(self) -> Bool { @state is :quoted }

// `span` has to be the latest that `next` returned, with nothing added since.
pub fn Splitter.record(self, span: Span) -> Record {
  Record { span, bytes: @held[span.range.from - @held_from..span.range.to - @held_from] }
}
