import csv

const commas = Format { separator: ',', has_quotes: true, has_header: true }

data Seen { span: Span, bytes: List<u8>, fields: List<Text> }

fn seen(record: Record, format: Format) -> Seen {
  var fields = List<Text>()
  record.each_field(format, (_, field) => fields.push(field.utf8_lossy()))
  Seen { span: record.span, bytes: record.bytes, fields }
}

fn split(input: [u8], chunk_size: Int = 64, format: Format = commas) -> List<Seen> {
  var splitter = Splitter.new(format, Range { from: 0, to: input.size }, 1), all = List<Seen>()
  for chunk in input.chunks(chunk_size) {
    splitter.add(chunk)
    while splitter.next() is some(span) { all.push(seen(splitter.record(span), format)) }
  }

  all
}

fn fields(input: Str, format: Format = commas) -> List<List<Text>> {
  split(input, format: format).map(record => record.fields)
}

expect fields("") == []
expect fields("a,b\r\n\n,c") == [["a", "b"], [""], ["", "c"]]
expect fields("\u{feff}\"a\nb\",c\nd\n") == [["a\nb", "c"], ["d"]]
expect fields("5\" disk,a\nb,\"c\"d\"\ne\n") == [["5\" disk", "a"], ["b", "c\"d"], ["e"]]
expect fields("a\n\"b\nc\n") == [["a"], ["\"b\nc"]]

expect fields("\"a;b\"\n\"c\nd", Format { ..commas, separator: ';', has_quotes: false })
  == [["\"a", "b\""], ["\"c"], ["d"]]

test "a byte order mark is known even if it's cut between chunks, or is all there is" {
  size = each(1..5)
  expect split("\u{feff}\"a\nb\"\nc", size).map(record => record.span.range.to) == [9, 10]
  expect split("\u{feff}", size).map(record => record.fields) == [[""]]
}

table Piece | text: Str {
  letter    | "x"
  comma     | ","
  quote     | "\""
  newline   | "\n"
  crlf      | "\r\n"
  accent    | "é"
}

fn joined(pieces: [Piece]) -> Text { pieces.map(piece => piece.text).join("") }

test "any bytes are cut into records that cover them exactly" (pieces: List<Piece>, chunk: u8) {
  input = joined(pieces)
  var end = 0
  for record in split(input, Int(chunk % 5) + 1) {
    range = record.span.range
    expect range.from == end and range.to > end
    expect record.bytes == input.bytes[range.from..range.to]
    expect record.span.first_line == 1 + input.bytes[..range.from].count(byte => byte == '\n')
    expect record.span.last_line == 1 + input.bytes[..range.to - 1].count(byte => byte == '\n')
    end = range.to
  }

  expect end == input.size
}

test "the rows that the CSV library writes are the records" (
  rows: List<(List<Piece>, List<Piece>)>,
  ending: csv.LineEnding,
  chunk: u8,
) {
  var writer = csv.Writer.for_programs(',', line_ending: ending), written = List<Text>()
  for (left, right) in rows {
    writer.write_row([joined(left), joined(right)])
    written.push(writer.take_text())
  }

  records = split(written.join(""), Int(chunk % 5) + 1)
  expect records.map(record => record.bytes.utf8_lossy()) == written
  expect records.map(record => record.fields.map(field => field.replace("\"\"", "\"")))
    == rows.map(((left, right)) => List.filled_by(2, column => joined([left, right][column])))
}
