// Splits the input into records and fields. It works on bytes and accepts anything, since the
// records that slow an importer down are often the malformed ones.
import ./range { Range }

const byte_order_mark = "\u{feff}"

// With `has_quotes`, a field that begins with " runs to the next " that isn't doubled, and may hold
// separators and line breaks. A quote anywhere else is an ordinary byte.
pub data Format { separator: u8, has_quotes: Bool, has_header: Bool }

type State = field_start | bare | quoted | after_quote

fn Format.next_state(self, state: State, byte: u8) -> State {
  match state {
    :quoted => if byte == '"' { :after_quote } else { :quoted }
    :field_start | :after_quote if byte == '"' and @has_quotes => :quoted
    else => if byte == @separator or byte == '\n' { :field_start } else { :bare }
  }
}

// Most lines have no quote, and needn't be followed a byte at a time.
fn Format.state_after(self, start: State, bytes: [u8]) -> State {
  last = bytes.last() else return start
  if not bytes.has('"') { return @next_state(start, last) }
  var state = start
  for byte in bytes { state = @next_state(state, byte) }
  state
}

// Some whole records. Lines count from 1, and the header is one of them.
pub data Span { range: Range, first_line: Size, last_line: Size }

// `bytes` includes the line ending, if there is one.
pub data Record { span: Span, bytes: [u8] }

fn without_mark(bytes: [u8], offset: Size) -> [u8] {
  if offset == 0 { bytes.strip_prefix(byte_order_mark) else bytes } else { bytes }
}

// Calls `visit` with each field's column and contents. A field loses its outer quotes, but is
// otherwise as it's written.
pub fn Record.each_field(self, format: Format, visit: fn(Size, [u8])) {
  var text = without_mark(@bytes, @span.range.from)
  if text.strip_suffix("\n") is some(line) { text = line.strip_suffix("\r") else line }

  var state: State = :field_start, column = 0, start = 0
  for index, byte in text {
    state = format.next_state(state, byte)
    if state is :field_start {
      visit(column, format.unquoted(text[start..index]))
      column += 1
      start = index + 1
    }
  }

  visit(column, format.unquoted(text[start..]))
}

fn Format.unquoted(self, field: [u8]) -> [u8] {
  is_quoted = @has_quotes and field.size >= 2 and field[0] == '"' and field[field.size - 1] == '"'
  if is_quoted { field[1..field.size - 1] } else { field }
}

// Finds the records in a range of the input, whose bytes arrive in chunks.
pub type Splitter {
  pub readonly format: Format,
  // The bytes that have arrived, from no later than the start of the latest record.
  held: List<u8> = [],
  held_from: Size,
  pub readonly end: Size,
  // Where the next record starts.
  pub readonly start: Size,
  first_line: Size,
  // How far that record has been followed.
  offset: Size,
  line: Size,
  state: State = :field_start,
}

// The range has to be whole records, and `line` its first line's number.
pub fn Splitter.new(format: Format, range: Range, line: Size) -> Splitter {
  start = range.from
  Splitter { format, held_from: start, end: range.to, start, first_line: line, offset: start, line }
}

// The bytes that have yet to be added.
pub fn Splitter.awaited(self) -> Range { Range { from: @held_from + @held.size, to: @end } }

pub fn Splitter.add(edit self, chunk: [u8]) {
  require chunk.size <= @awaited().size()

  @held.remove_range(0, @start - @held_from)
  @held_from = @start
  @held.extend(chunk)
}

// Returns none if there's no record left in the bytes that have arrived. The last one may have no
// line ending, or a quote that's never closed.
pub fn Splitter.next(edit self) -> Span? {
  if @offset == 0 and @held.size < min(byte_order_mark.size, @end) { return none }
  while @offset < @held_from + @held.size {
    last_line = @line
    if @follow_line() {
      span = Span { range: Range { from: @start, to: @offset }, first_line: @first_line, last_line }
      @start = @offset
      @first_line = @line
      return span
    }
  }

  none
}

// Moves past the next line, or as much of it as has arrived. Returns whether that ends a record.
fn Splitter.follow_line(edit self) -> Bool {
  rest = @held[@offset - @held_from..]
  newline = rest.find('\n')
  piece = if newline is some(index) { rest[..index + 1] } else { rest }
  @state = @format.state_after(@state, without_mark(piece, @offset))
  @offset += piece.size
  if newline is not none { @line += 1 }
  @offset == @end or (newline is not none and not @is_in_quotes())
}

pub fn Splitter.is_in_quotes(self) -> Bool { @state is :quoted }

// `span` has to be the latest that `next` returned, with nothing added since.
pub fn Splitter.record(self, span: Span) -> Record {
  Record { span, bytes: @held[span.range.from - @held_from..span.range.to - @held_from] }
}
