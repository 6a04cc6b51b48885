// Made-up input files that several topics share.

// A header and 999 readings, each of 20 bytes, so line N starts at offset 20 * (N - 1). Lines 301
// to 305 and 701 to 705 are from a faulty monitor.
pub fn readings() -> Text {
  var text = "serial,monitor,dBA \n"
  for line in 2..=1000 {
    monitor = if (line - 1) % 400 is 300..=304 { "west" } else { ["east", "gate"][line % 2] }
    text += "{line.zero_pad(9)},{monitor},5{line % 7}.{line % 3}\n"
  }

  text
}

// A header and 511 rows of 16 bytes, with four stretches of 16 rows that aren't calm.
pub fn statuses() -> Text {
  var text = "time,mic,status\n"
  for row in 1..512 {
    status = match row {
      104..=119 => "wind"
      232..=247 => "gust"
      328..=343 | 456..=471 => "clip"
      else => "calm"
    }

    text += "{time_of(row)},{["west", "east"][row % 2]},{status}\n"
  }

  text
}

// A header and this many rows of 16 bytes, of which rows 40 to 47 and 152 to 159 are windy.
pub fn winds(rows: Int) -> Text {
  var text = "time,mic,status\n"
  for row in 1..=rows {
    status = if row is 40..=47 | 152..=159 { "wind" } else { "calm" }
    text += "{time_of(row)},{["west", "east"][row % 2]},{status}\n"
  }

  text
}

pub fn time_of(row: Int) -> Text { "{(row / 60).zero_pad(2)}:{(row % 60).zero_pad(2)}" }

// This many lines of 16 bytes, of which the first is the header. The chosen ones are flagged.
pub fn levels(line_count: Int, is_flagged: fn(Int) -> Bool) -> Text {
  var text = "site,level,flag\n"
  for line in 2..=line_count {
    reading = ["school,50.0", "church,52.5", "school,55.0", "church,57.5"][line % 4]
    text += "{reading},{if is_flagged(line) { "cal" } else { "dry" }}\n"
  }

  text
}

// Whole records that are awkward to find or to copy.
pub type Row = plain | blank | crlf | two_lines | stray_quote | not_utf8

pub fn Row.bytes(self) -> List<u8> {
  match self {
    :plain => concat(["1,2\n"])
    :blank => concat(["\n"])
    :crlf => concat(["3,4\r\n"])
    :two_lines => concat(["5,\"a\"\"\nb,\r\n\"\n"])
    :stray_quote => concat(["6\" disk,7\n"])
    :not_utf8 => [0xff, 0, ',', 0xe9, '\n']
  }
}

pub const awkward_header = "\u{feff}\"two\nlines\",b\r\n"

pub fn line_breaks(bytes: [u8]) -> Int { bytes.count(byte => byte == '\n') }
