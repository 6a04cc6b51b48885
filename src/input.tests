import system { FakeDisk }

with Fs, Disk, FileInfo, FileControl = FakeDisk.new()

// The word that's in quotes after the file's name when these contents are refused, or none if
// they're accepted.
fn verdict(contents: [u8]) -> Text? {
  Fs.write_file("in.csv", contents)
  _ = Input.open("in.csv") catch e { return copy "{e}".split('"').get(3) else "{e}" }
  none
}

// Each has the bytes in hex, and the word for an input that begins with them.
const marks: List<(Text, Text)> = [
  ("fffe", "UTF-16"),
  ("feff", "UTF-16"),
  ("1f8b", "compressed"),
  ("504b0304", "compressed"),
  ("fd377a585a00", "compressed"),
  ("28b52ffd", "compressed"),
] + List.filled_by(9, level => ("425a683{level + 1}314159265359", "compressed"))

fn bytes_of(hex: Str) -> List<u8> { codec.from_hex(hex) else panic("it's hex") }

test "an input that begins with a mark is refused for that, whatever follows" (rest: List<u8>) {
  for (hex, word) in marks {
    expect verdict(bytes_of(hex) + rest) == word
    expect verdict(concat([bytes_of(hex), "a\rb\r"])) == word
  }
}

test "a mark that's cut short, has a wrong byte or comes later is ordinary data" {
  mark = bytes_of(marks[each(0..marks.size)].0)
  expect verdict(concat(["a\n", mark])) is none
  for at in 0..mark.size {
    expect verdict(mark[..at]) is none
    for wrong in ["0", ":"] {
      expect verdict(concat([mark[..at], wrong, mark[at + 1..]])) is none
    }
  }
}

// `padding` brings the next piece to the end of a chunk, or to the start of the next.
type Piece = cr | lf | letter | padding

test "an unmarked input is refused just if it has a CR and no LF, however far in they are" (
  pieces: List<Piece>,
) {
  var contents = ""
  for piece in pieces {
    contents += match piece {
      :cr => "\r"
      :lf => "\n"
      :letter => "a"
      :padding => "a".repeat(chunk_size - 1 - contents.size % chunk_size)
    }
  }

  is_refused = pieces.has(:cr) and not pieces.has(:lf)
  expect verdict(contents) == if is_refused { "CR" } else { none }
}
