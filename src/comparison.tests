import random
import ./range { Range }
import ./records { Span }

const format = Format { separator: ',', has_quotes: true, has_header: false }

fn record(bytes: [u8]) -> Record {
  span = Span { range: Range { from: 0, to: bytes.size }, first_line: 1, last_line: 1 }
  Record { span, bytes }
}

fn compare(rows: [(Text, Group)]) -> Comparison {
  var nominees = Nominees.new(format)
  for (row, group) in rows {
    if group is :stretch(number) { nominees.add(record(row), number) }
  }

  var counts = Counts.of(nominees)
  for (row, group) in rows { counts.add(record(row), group) }
  counts.compare()
}

// 20,000 rows, of which those from 5,000 and from 15,000 begin stretches of this many.
fn clues(stretch_size: Int, row: fn(Int, Bool) -> Text) -> List<Text> {
  var rows = List<(Text, Group)>()
  for number in 0..20_000 {
    is_costly = 5000 <= number % 10_000 < 5000 + stretch_size
    rows.push(
      (row(number, is_costly), if is_costly { :stretch(number / 10_000) } else { :elsewhere })
    )
  }

  compare(rows).clues.map(clue => {
    "{clue.question.column() else -1} {clue.description}: {clue.costly}, {clue.elsewhere}, {clue.stretches}"
  })
}

test "a value that the stretches share comes before the day of each" {
  found = clues(
    100,
    (n, is_costly) => "day{n / 200},{if is_costly or n % 10 == 0 { "jet" } else { "car" }}",
  )
  expect found
    == [`1 is "jet": 200, 1980, 2`, `0 is "day25": 100, 100, 1`, `0 is "day75": 100, 100, 1`]
}

test "one odd record in each stretch is found by its length, and ids are no clue" {
  found = clues(
    100,
    (n, _) => "id{n.zero_pad(5)},{"x".repeat(if n % 10_000 == 5050 { 3000 + n / 100 } else { 3 })}",
  )
  expect found == ["1 is 2048 to 4095 bytes long: 2, 0, 2"]
}

test "large numbers, another format and missing fields are clues" {
  expect clues(100, (n, is_costly) => "{if is_costly { 900 + n % 100 } else { 100 + n % 800 }}")
    == ["0 is from 900 to under 1000: 200, 0, 2"]
  expect clues(100, (n, is_costly) => "{n % 28}{if is_costly { "/" } else { "-" }}{n % 12}")
    == [`0 is shaped like "9/9": 200, 0, 2`]
  expect clues(100, (_, is_costly) => if is_costly { "a" } else { "a,b" })
    == ["-1 has 1 field: 200, 0, 2"]
}

test "a common value is counted exactly among more answers than are kept" {
  found = clues(4000, (n, is_costly) => if is_costly and n % 4 == 0 {
    "id00000"
  } else {
    "id{(n + 1).zero_pad(5)}"
  })

  expect found == [`0 is "id00000": 2000, 0, 2`]
}

test "values that have nothing to do with the cost give no clues" {
  var rng = random.new(1)
  expect clues(
    500,
    (_, _) => "{rng.below(5)},{rng.below(100)}.{rng.below(10)},{rng.below(1_000_000)}",
  ) == []
}

test "a record of countless fields is named for that, and doesn't get a table for each" {
  wide = ",".repeat(100_000)
  var nominees = Nominees.new(format)
  nominees.add(record(wide), 0)
  expect nominees.votes.size < 100_000

  rows: List<(Text, Group)> = List.filled(1000, (",", :elsewhere))
  expect compare(rows + [(wide, :stretch(0))]).clues[0].description == "has 100,001 fields"
}

// The clues for one stretch of this many records that each have an id of their own, among a million
// others of the same shape.
fn clues_from_ids(count: Int) -> List<Text> {
  ids = List.filled_by(count, number => "id{number.zero_pad(5)}")
  var nominees = Nominees.new(format)
  for id in ids { nominees.add(record(id), 0) }

  var counts = Counts.of(nominees)
  for id in ids { counts.add(record(id), :stretch(0)) }
  counts.add(record("id99999"), :elsewhere)
  counts.records.elsewhere *= 1_000_000
  for edit answers in counts.answers {
    for _, edit tally in answers.tallies { tally.elsewhere *= 1_000_000 }
  }

  counts.compare().clues.map(clue => clue.description)
}

test "ids are no clue, even if only a few are left when the nominees have been thinned" {
  expect clues_from_ids(max_nominees + 3) == []
}

test "ids are no clue, however many are left after any number of thinnings" {
  left = each(0, 1, 2, max_categories, max_categories + 1, max_nominees)
  expect clues_from_ids(each(1, 2) * (max_nominees + 1) + left) == []
}

expect compare([]).clues.is_empty()
expect compare([("a", :stretch(0)), ("a", :stretch(0))]).clues.is_empty()

test "long values are told apart by any byte, and one that's left out is still the same value" {
  start = "x".repeat(each(254, 255, 256, 1000))
  found = clues(100, (_, is_costly) => start + if is_costly { "ab" } else { "ac" })
  expect found == ["0 is \"{start[..40]}...\": 200, 0, 2"]

  var nominees = Nominees.new(format)
  nominees.add(record(start + "ab"), 0)
  var counts = Counts.of(nominees)
  for end in ["ab", "ac"] { counts.leave_out(record(start + end)) }
  expect counts.answers[Question.field(0, :value).index()].seen.size == 2
}
