// Splits the input into records and fields. It works on bytes and accepts anything, since the
// records that slow an importer down are often the malformed ones.
import ./range { Range }

const byte_order_mark = "\u{feff}"

// With `has_quotes`, a field that begins with " runs to the next " that isn't doubled, and may hold
// separators and line breaks. A quote anywhere else is an ordinary byte.
pub data Format { separator: u8, has_quotes: Bool, has_header: Bool }

type State = field_start | bare | quoted | after_quote

fn Format.next_state(self, state: State, byte: u8) -> State {
  match state {
    :quoted => if byte == '"' { :after_quote } else { :quoted }
    :field_start | :after_quote if byte == '"' and @has_quotes => :quoted
    else => if byte == @separator { :field_start } else { :bare }
  }
}

fn Format.ends_in_quotes(self, line: [u8], starts_in_quotes: Bool) -> Bool {
  if not line.has('"') { return starts_in_quotes }
  var state: State = if starts_in_quotes { :quoted } else { :field_start }
  for byte in line { state = @next_state(state, byte) }
  state is :quoted
}

// Some whole records. Lines count from 1, and the header is one of them.
pub data Span { range: Range, first_line: Size, last_line: Size }

// `bytes` includes the line ending, if there is one.
pub data Record { span: Span, bytes: [u8] }

fn without_mark(bytes: [u8], offset: Size) -> [u8] {
  if offset == 0 { bytes.strip_prefix(byte_order_mark) else bytes } else { bytes }
}

// Calls `visit` with each field's column and contents. A field loses its outer quotes, but is
// otherwise as it's written.
pub fn Record.each_field(self, format: Format, visit: fn(Size, [u8])) {
  var text = without_mark(@bytes, @span.range.from)
  if text.strip_suffix("\n") is some(line) { text = line.strip_suffix("\r") else line }

  var state: State = :field_start, column = 0, start = 0
  for index, byte in text {
    state = format.next_state(state, byte)
    if state is :field_start {
      visit(column, format.unquoted(text[start..index]))
      column += 1
      start = index + 1
    }
  }

  visit(column, format.unquoted(text[start..]))
}

fn Format.unquoted(self, field: [u8]) -> [u8] {
  is_quoted = @has_quotes and field.size >= 2 and field[0] == '"' and field[field.size - 1] == '"'
  if is_quoted { field[1..field.size - 1] } else { field }
}

// Finds the records in bytes that arrive in chunks.
pub type Splitter {
  format: Format,
  // The record that's still unfinished, and its offset and first line.
  pending: List<u8> = [],
  offset: Size,
  first_line: Size,
  // The line that's being read, and where in `pending` it starts.
  line: Size,
  line_start: Size = 0,
  pub readonly is_in_quotes: Bool = false,
}

// `offset` has to be the start of a record, and `line` its line number.
pub fn Splitter.new(format: Format, offset: Size, line: Size) -> Splitter {
  Splitter { format, offset, first_line: line, line }
}

pub fn Splitter.add(edit self, chunk: [u8], visit: fn(Record)) {
  var rest = chunk
  while rest.find('\n') is some(newline) {
    @pending.extend(rest[..newline + 1])
    rest = rest[newline + 1..]
    @end_line()
    if not @is_in_quotes { @emit(visit) }
  }

  @pending.extend(rest)
}

// Passes on a last record that has no line ending, or whose quote is never closed.
pub fn Splitter.finish(edit self, visit: fn(Record)) {
  if @line_start < @pending.size { @end_line() }
  if not @pending.is_empty() { @emit(visit) }
}

fn Splitter.end_line(edit self) {
  line = without_mark(@pending[@line_start..], @offset + @line_start)
  @is_in_quotes = @format.ends_in_quotes(line, @is_in_quotes)
  @line += 1
  @line_start = @pending.size
}

fn Splitter.emit(edit self, visit: fn(Record)) {
  range = Range { from: @offset, to: @offset + @pending.size }
  span = Span { range, first_line: @first_line, last_line: @line - 1 }
  visit(Record { span, bytes: @pending })
  @offset = range.to
  @first_line = @line
  @line_start = 0
  @pending.clear()
}
