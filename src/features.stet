// The things about a record that are compared. What slows a program is often not one value, but
// large numbers, another format or long text.
import xxh
import ./records { Format, Record }

// Earlier kinds are the more exact.
pub type Kind = value | magnitude | shape | length

// Each column that's compared takes memory, and a malformed record may have millions. This is as
// many as a spreadsheet has.
const max_columns = 16_384

pub type Column = Int where 0 <= it < max_columns

// Something to ask of a record. A feature is a question along with its answer.
pub type Question = field_count | field(column: Column, kind: Kind)

pub fn Question.column(self) -> Size? {
  if self is :field(column, _) { column } else { none }
}

// A position in a list that has something for each question.
pub fn Question.index(self) -> Size {
  match self {
    :field_count => 0
    :field(column, kind) => field_index(column, kind)
  }
}

// The index of a question about a field. Past `max_columns`, no question has it.
pub fn field_index(column: Size, kind: Kind) -> Int { 1 + column * Kind.all.size + Int(kind) }

pub fn Question.at(index: Size) -> Question {
  claim result.index() == index

  if index == 0 { return :field_count }
  :field((index - 1) / Kind.all.size, Kind.all[(index - 1) % Kind.all.size])
}

const max_shape_bytes = 24
const max_shown_bytes = 40

// An answer is kept in several tables, and a field may be most of the input.
const max_kept_bytes = 256

// Passes on what stands for these bytes as an answer. For long ones, that's their start and a hash.
pub fn abridge(bytes: [u8], visit: fn([u8])) {
  if bytes.size <= max_kept_bytes { return visit(bytes) }
  visit(concat([bytes[..max_kept_bytes], xxh.xxh64(bytes).le_bytes()]))
}

// `scratch` holds each answer in turn, so that nothing is allocated for a short field.
pub fn each_feature(
  record: Record,
  format: Format,
  edit scratch: List<u8>,
  visit: fn(Question, [u8]),
) {
  var count = 0
  record.each_field(format, (column, field) => {
    count += 1
    if column >= max_columns { return }
    abridge(field, answer => visit(:field(column, :value), answer))
    if write_magnitude(field, edit scratch) {
      abridge(scratch, answer => visit(:field(column, :magnitude), answer))
    }

    write_shape(field, edit scratch)
    visit(:field(column, :shape), scratch)
    visit(:field(column, :length), [length_class(field.size)])
  })

  visit(:field_count, u64(count).le_bytes())
}

// Rounds a decimal number toward zero, to one digit: 73.5 gives 70. Returns false for anything
// else.
fn write_magnitude(field: [u8], edit out: List<u8>) -> Bool {
  unsigned = field.strip_prefix("-") else field
  whole_end = unsigned.skip(0, digits)
  if whole_end == 0 { return false }
  if whole_end < unsigned.size {
    if unsigned[whole_end] is not '.' | ',' { return false }
    if unsigned.skip(whole_end + 1, digits) < unsigned.size { return false }
  }

  first = min(unsigned.skip(0, "0"), whole_end - 1)
  out.clear()
  if unsigned.size < field.size { out.push('-') }
  out.push(unsigned[first])
  out.grow_by(whole_end - first - 1, '0')
  true
}

const digits = ascii_set("0123456789")

// Writes 9 for a run of digits, a for a run of ASCII letters, and ? for a run of bytes that aren't
// printable ASCII.
fn write_shape(field: [u8], edit out: List<u8>) {
  out.clear()
  var previous: u8 = 0
  for byte in field {
    symbol = shape_symbols[byte]
    if symbol == previous { continue }
    if out.size == max_shape_bytes { return out.extend("...") }
    out.push(symbol)
    previous = symbol
  }
}

const shape_symbols: List<u8> = List.filled_by(256, byte => shape_symbol(u8(byte)))

table shape_symbol(byte: u8) -> u8 {
  '0'..='9'              => '9'
  'a'..='z' or 'A'..='Z' => 'a'
  ' '..='~'              => byte
  else                   => '?'
}

// The number of bits in the size, so each class is twice as wide as the last.
fn length_class(size: Size) -> u8 { u8(64 - u64(size).leading_zeros()) }

// Words a feature so that it can follow the name of its column, or "the record".
pub fn describe(question: Question, answer: [u8]) -> Text {
  :field(_, kind) = question else {
    count = answer.le64(0) else panic("a count is written as eight bytes")
    return "has {Int(count).with_noun("field", "fields")}"
  }

  match kind {
    :value | :shape if answer.is_empty() => "is empty"
    :value => "is \"{shortened(answer)}\""
    :shape => "is shaped like \"{answer.utf8_lossy()}\""
    :magnitude => describe_magnitude(answer)
    :length => match answer[0] {
      0 => "is empty"
      1 => "is 1 byte long"
      else => "is {1 << (answer[0] - 1)} to {(1 << answer[0]) - 1} bytes long"
    }
  }
}

fn describe_magnitude(rounded: [u8]) -> Text {
  unsigned = rounded.strip_prefix("-") else rounded
  beyond = "{unsigned[0] - '0' + 1}{unsigned[1..].utf8_lossy()}"
  if unsigned.size < rounded.size {
    "is from {shortened(rounded)} to above -{shortened(beyond)}"
  } else {
    "is from {shortened(rounded)} to under {shortened(beyond)}"
  }
}

pub fn shortened(bytes: [u8]) -> Text {
  if bytes.size <= max_shown_bytes { return bytes.utf8_lossy() }
  "{bytes[..max_shown_bytes].trim_partial_char().utf8_lossy()}..."
}
