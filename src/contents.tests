import system { FakeDisk }
import ./stretches { Criteria }
import ./suspects { Suspect }

with Fs, Disk, FileInfo, FileControl = FakeDisk.new()

// The values of a file's one column, in the order of its parts. The margin is before the first of
// two stretches, and the program never read the last part.
data Parts {
  elsewhere: List<Int>,
  margin: List<Int> = [],
  first: List<Int>,
  second: List<Int> = [],
  unread: List<Int> = [],
}

fn spelled(value: Int) -> Text { "v{value.zero_pad(5)}" }

fn survey_of(covered: Range, suspects: [Suspect]) -> Survey {
  criteria = Criteria { threshold: 3, minimum: 1, max_dip: 0 }
  Survey { covered, typical: 1.0, criteria, suspects }
}

// The values that are named as clues, lowest first.
fn named_in(parts: Parts) -> List<Int> {
  var text = "header\n", ranges = List<Range>()
  for part in [parts.elsewhere, parts.margin, parts.first, parts.second, parts.unread] {
    from = text.size
    for value in part { text += "{spelled(value)}\n" }
    ranges.push(Range { from, to: text.size })
  }

  [_, margin, first, second, unread] = ranges else panic("there are five parts")
  suspects = [
    Suspect { costly: first, range: Range { ..first, from: margin.from }, cost: 1 },
    Suspect { costly: second, range: second, cost: 1 },
  ].filter(suspect => suspect.costly.size() > 0)
  covered = Range { from: 0, to: unread.from }

  Fs.write_file("in.csv", text)
  input = Input.open("in.csv")
  format = Format { separator: ',', has_quotes: true, has_header: true }
  index = Index.of(input, format, suspects.map(suspect => suspect.costly))
  compare(input, format, index, survey_of(covered, suspects)).clues
    .map(
      clue => clue.description.trim_prefix(`is "v`).trim_suffix(`"`).to_int()
        else panic("it's a value")
    )
    .sorted()
}

fn times(count: Int, value: Int) -> List<Int> { List.filled(count, value) }

fn ids(count: Int) -> List<Int> { List.filled_by(count, number => 100 + number) }

// Any of these is enough evidence, and is a large enough share of its stretch.
type Count = Int where 10 <= it <= 41
type ValueCount = Int where 31 <= it <= 34
type Part = elsewhere | margin | unread

// Values 1 and 2 are only in costly stretches, and 0 is nearly everywhere else. Ids in some other
// part bring the column to its number of values.
test "among over 32 values, one that only one stretch has is a clue just if it's twice any other" (
  ones: Count,
  twos: Count,
  zeros: Count?,
  is_shared: Bool,
  value_count: ValueCount,
  part: Part,
) {
  var parts = Parts {
    elsewhere: times(500, 0),
    first: times(ones, 1) + times(twos, 2) + times(zeros else 0, 0),
    second: (if is_shared { times(10, 1) } else { [] }) + times(50, 0),
  }

  match part {
    :elsewhere => parts.elsewhere += ids(value_count - 3)
    :margin => parts.margin += ids(value_count - 3)
    :unread => parts.unread += ids(value_count - 3)
  }

  var expected = List<Int>()
  if value_count <= 32 or is_shared or ones >= 2 * max(twos, zeros else 0) { expected.push(1) }
  if value_count <= 32 or twos >= 2 * max(ones, zeros else 0) { expected.push(2) }
  expect named_in(parts) == expected
}

test "a rival is counted exactly, even if another stretch's ids would crowd it out" {
  twos = each(6, 7)
  parts = Parts {
    elsewhere: times(70_000, 0),
    first: times(12, 1) + times(twos, 2),
    second: ids(33_000),
  }

  expect named_in(parts) == if twos == 6 { [1] } else { [] }
}

test "a rival is counted exactly among its own stretch's ids, in the smallest share that matters" {
  twos = each(250, 251)
  var first = ids(10_000)
  for at in 0..500 { first[at] = 1 }
  for at in 0..twos { first[500 + at * 10] = 2 }
  expect named_in(Parts { elsewhere: times(10_000, 0), first })
    == if twos == 250 { [1] } else { [] }
}

fn bytes_read() -> Int {
  Disk.read_at.calls.sum(call => if call.result is :ok(count) { count } else { 0 })
}

// Each record has this many lines of two bytes, and every other line is a suspect.
test "however suspects share records, each is read at most twice and counted once" (
  line_counts: [u8; 4],
  has_header: Bool,
) {
  text = line_counts.map(count => "\"\n{"a\n".repeat(Int(count))}\"\n").join("")
  suspects = List.filled_by(text.size / 4, index => {
    costly = Range { from: 4 * index + 2, to: 4 * index + 4 }
    Suspect { costly, range: costly.widened_back(2), cost: 1 }
  })

  Fs.write_file("in.csv", text)
  input = Input.open("in.csv")
  format = Format { separator: ',', has_quotes: true, has_header }
  index = Index.of(input, format, suspects.map(suspect => suspect.costly))
  before = bytes_read()
  found = compare(input, format, index, survey_of(Range { from: 0, to: text.size }, suspects))
  expect text.size <= bytes_read() - before <= 2 * text.size
  expect found.costly == if has_header { 3 } else { 4 }
}
