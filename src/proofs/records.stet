part of records

spec fn Format.fold(self, start: State, bytes: [u8]) -> State {
  last = bytes.last() else return start
  @state_due(@fold(start, bytes[..bytes.size - 1]), last)
}

proof fn fold_without_quotes(format: Format, start: State, bytes: [u8]) {
  require not bytes.has('"')
  claim (format.fold(start, bytes) is :quoted) == (start is :quoted)

  if bytes.size > 0 { fold_without_quotes(format, start, bytes[..bytes.size - 1]) }
}

// What `follow_line` does, for a piece of the contents that has a line break only at its end.
proof fn follows_piece(format: Format, contents: [u8], from: Int, to: Int) {
  require 0 <= from < to <= contents.size,
    mark_size(contents) <= to,
    from == 0 or mark_size(contents) <= from
  require every offset in from..to - 1 { contents[offset] != '\n' }
  claim format.fold(format.state_at(contents, from), contents[max(from, mark_size(contents))..to])
    == format.state_at(contents, to)
  claim line_at(contents, to - 1) == line_at(contents, from)
  claim line_at(contents, to)
    == line_at(contents, from) + if contents[to - 1] == '\n' { 1 } else { 0 }
  claim every offset in from + 1..to { not format.is_boundary(contents, offset) }
}
