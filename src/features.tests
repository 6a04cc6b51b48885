import ./range { Range }
import ./records { Span }

fn described(bytes: [u8]) -> List<Text> {
  span = Span { range: Range { from: 1, to: 1 + bytes.size }, first_line: 2, last_line: 2 }
  format = Format { separator: ';', has_quotes: true, has_header: true }
  var all = List<Text>(), scratch = List<u8>()
  each_feature(Record { span, bytes }, format, edit scratch, (question, answer) => {
    all.push(describe(question, answer))
  })

  all
}

test "a record's features" {
  expect described("73.5;\"Gate 12/b\"\n") == [
    `is "73.5"`,
    "is from 70 to under 80",
    `is shaped like "9.9"`,
    "is 4 to 7 bytes long",
    `is "Gate 12/b"`,
    `is shaped like "a 9/a"`,
    "is 8 to 15 bytes long",
    "has 2 fields",
  ]
}

expect described("\n") == ["is empty", "is empty", "is empty", "has 1 field"]
expect described("0950,2").has("is from 900 to under 1000")
expect described("-0.4").has("is from -0 to above -1")
expect described("Zürich").has(`is shaped like "a?a"`)
expect described("a-".repeat(50)).has(`is shaped like "a-a-a-a-a-a-a-a-a-a-a-a-..."`)
expect described("x".repeat(5000)).has("is 4096 to 8191 bytes long")

test "only a decimal number has a magnitude" {
  expect not described(each("-", ".5", "1.2.3", "12:30", "2026-01-02", "1e9"))
    .any(text => { text.starts_with("is from") })
}

test "any bytes can be described briefly" (bytes: List<u8>) {
  expect described(bytes).all(text => text.char_count() < 120)
}
