// The extract that --combine adds.
import json
import server/scenarios { read_file, read_file_bytes, run_command, write_file }
import /src/main { with_tool }
import /src/trace { Fingerprint, Recording }
import ./inputs { Row, awkward_header, line_breaks, time_of, winds }
import ./reports { notes_in, partial_note, start_note }
import ./runs { Stall, busy, measured, steady_run, write_run }

// Reports on the last samples with and without --combine, and checks that it only adds a file and
// a row. Returns the report's list of extracts.
fn combine(options: Str, extension: Str = "csv") -> Text {
  apart = run_command("report in.{extension} samples.json -o apart {options}")
  result = run_command("report in.{extension} samples.json -o out {options} --combine")
  expect (apart.exit_code, result.exit_code) == (0, 0)
  expect read_file("apart/extract-all.{extension}") is none
  expect read_file("out/plot.svg") == read_file("apart/plot.svg")
  for rank in 1..=10 {
    name = "extract-{rank}.{extension}"
    expect read_file_bytes("out/{name}") == read_file_bytes("apart/{name}")
  }

  rest = result.stdout.lines().filter(line => not line.starts_with("  extract-all"))
  expect rest.join("\n").words().list() == apart.stdout.words().list()
  (before, extracts) = result.stdout.cut_text("\nExtracts")
  expect apart.stdout.starts_with(before)
  extracts.map(list => "Extracts" + list.cut_text("\n\n").0.trim_end()) else ""
}

// Checks the combined extract by its hash, as `report` does with samples that were made for it.
fn check_combined(size: Size, xxh64: Str, heading: Str) {
  trace = measured([(1, 0, 20_480, :closed), (10, 0, 0, :closed)])
  write_file("all.json", json.encode(Recording { input: Fingerprint { size, xxh64 }, trace }))
  result = run_command("report out/extract-all.csv all.json -o again")
  expect result.exit_code == 0 and result.stdout.starts_with("out/extract-all.csv: {heading}\n")
}

fn saved_notes() -> List<Text> {
  notes_in(read_file("out/report.txt") else panic("it was saved"))
}

fn write_windy_run() {
  stalls = [busy(at: 768, ticks: 20), busy(at: 2560, ticks: 40)]
  write_run(winds(255), steady_run(4096, buffer: 128, stalls, closes: true))
}

test "--combine saves the header and every extract's records, costliest first" with scenarios {
  with_tool(() => {
    write_windy_run()
    expect combine("-b 128") == """
      Extracts, each with the header
        extract-1.csv    lines 145-160  256 B
        extract-2.csv    lines 33-48    256 B
        extract-all.csv  33 lines       528 B
      """

    input = winds(255)
    expect read_file("out/extract-all.csv") == input[..16] + input[2304..2560] + input[512..768]
    check_combined(528, "40e5728325420b0a", "528 B, 33 lines")
  })
}

test "with one suspect, the combined extract is a copy of the first" with scenarios {
  with_tool(() => {
    write_windy_run()
    expect combine("-b 128 --top 1") == """
      Extracts, each with the header
        extract-1.csv    lines 145-160  256 B
        extract-all.csv  17 lines       272 B
      """

    expect read_file("out/extract-all.csv") == read_file("out/extract-1.csv")
  })
}

test "a record that's in two extracts goes with the costlier, and the header goes in once"
    with scenarios {
  gusts = "\"gusts from the north,\r\nthen hail on the roof of the hut,\r\n"
    + "and the \"\"dead cat\"\" blew off the microphone\""
  var input = "time,mic,status\r\n"
  for row in 1..=120 {
    input += "{time_of(row)},east,{if row == 59 { gusts } else { "calm" }}\r\n"
  }

  with_tool(() => {
    stalls = [busy(at: 64, ticks: 30), busy(at: 1024, ticks: 20), busy(at: 1216, ticks: 40)]
    write_run(input, steady_run(2157, buffer: 64, stalls, closes: true))
    expect combine("-b 64") == """
      Extracts, each with the header
        extract-1.csv    lines 60-68  219 B
        extract-2.csv    lines 1-4     68 B
        extract-3.csv    lines 53-62  236 B
        extract-all.csv  20 lines     406 B
      """

    expect read_file("out/extract-all.csv")
      == input[..17] + input[1003..1222] + input[17..68] + input[884..1003]
    expect saved_notes() == [start_note(2, "time")]
    check_combined(406, "710630beee707bb1", "406 B, 20 lines")
  })
}

test "the other options choose what's combined, and limit each part but not the whole"
    with scenarios {
  input = winds(255)[16..]
  with_tool(() => {
    write_file("in.log", input)
    stalls = [Stall { at: 768, ms: 200 }, Stall { at: 1664, ms: 100 }, Stall { at: 2560, ms: 400 }]
    write_run(input, steady_run(4080, buffer: 128, stalls, closes: true))
    expect combine("-b 128 --by clock --top 2 --extract-size 64 --no-header", "log") == """
      Extracts
        extract-1.log    lines 153-156   64 B  (its costliest part)
        extract-2.log    lines 41-44     64 B  (its costliest part)
        extract-all.log  8 lines        128 B
      """

    expect read_file("out/extract-all.log") == input[2432..2496] + input[640..704]
    expect saved_notes() == [partial_note(256)]
  })
}

test "a combined extract may be one line, with no ending" with scenarios {
  input = "x".repeat(4096)
  with_tool(() => {
    stalls = [busy(at: 768, ticks: 20), busy(at: 2560, ticks: 40)]
    write_run(input, steady_run(4096, buffer: 128, stalls, closes: true))
    expect combine(each("-b 128", "-b 128 --no-header")).ends_with("all.csv  1 line     4.0 KiB")
    expect read_file("out/extract-all.csv") == input
  })
}

test "a last record that would run into the next goes last, and nothing else moves" with scenarios {
  (last, is_ended) = each(
    ("04:15,east,calm\n", true),
    ("04:15,east,\"\n\"\r\n", true),
    ("04:15,east,stuck", false),
    ("04:15,east,calm\r", false),
    ("04:15,east,\"cal\n", false),
  )

  input = winds(254) + last
  (costliest, other) = (input[3840..4080], input[512..768])
  with_tool(() => {
    stalls = [busy(at: 768, ticks: 20), busy(at: 4096, ticks: 40)]
    write_run(input, steady_run(4096, buffer: 128, stalls, closes: true))
    _ = combine("-b 128")
    expect read_file("out/extract-1.csv") == input[..16] + costliest + last
    expect read_file("out/extract-all.csv")
      == input[..16] + costliest + if is_ended { last + other } else { other + last }
  })
}

test "a first record with a byte-order mark goes first, even if it's no header" with scenarios {
  (first, is_marked) = each(("\u{feff}\"00\n00\",west\n", true), ("\"00\n00\",west,ok\n", false))
  input = first + winds(255)[16..]
  (costliest, other) = (input[2304..2560], input[16..128])
  with_tool(() => {
    stalls = [busy(at: 128, ticks: 20), busy(at: 2560, ticks: 40)]
    write_run(input, steady_run(4096, buffer: 128, stalls, closes: true))
    _ = combine("-b 128 --no-header")
    expect read_file("out/extract-2.csv") == first + other
    expect read_file("out/extract-all.csv")
      == (if is_marked { first + costliest } else { costliest + first }) + other
  })
}

// The first and last line of each numbered extract.
fn extract_lines(list: Str) -> List<(Int, Int)> {
  list.lines().filter_map(row => {
    (first, last) = (try row.cut_text("  lines ").1).cut('-')
    (try first.to_int(), try (try last).cut(' ').0.to_int())
  })
}

type LastRow = ended | no_ending | open_quote

test "whatever the records and stalls, each record of the extracts is combined once" (
  rows: [Row; 16],
  last_row: LastRow,
  stalls: [u8; 6],
  has_mark: Bool,
  has_header: Bool,
  is_limited: Bool,
) with scenarios {
  var records = [concat([if has_mark { awkward_header } else { "a,b\n" }])] + rows.map(Row.bytes)
  if last_row is :no_ending { records.push(concat(["no,ending"])) }
  if last_row is :open_quote { records.push(concat(["never,\"closed\n"])) }
  input = records.flat_map(record => record)

  // It stalls at both ends, and for various times.
  var pauses = List<Stall>()
  for index, stall in stalls {
    offset = match index {
      0 => 2
      1 => input.size
      else => Int(stall) % input.size / 2 * 2
    }

    pauses.push(Stall { at: offset, ticks: 20 + Int(stall) })
  }

  header_option = if has_header { "" } else { "--no-header" }
  size_option = if is_limited { "--extract-size 2" } else { "" }
  with_tool(() => {
    write_run(input, steady_run(input.size, buffer: 2, stalls: pauses, closes: true))
    listed = extract_lines(combine("-b 2 --separator , {header_option} {size_option}"))
    expect listed.size > 0

    var chosen: List<Int> = if has_header { [0] } else { [] }
    for (first, last) in listed {
      var line = 1
      for index, record in records {
        if first <= line <= last { chosen.push_unique(index) }
        line += line_breaks(record)
      }
    }

    if has_mark { chosen.sort_by(index => index != 0) }
    if last_row is not :ended { chosen.sort_by(index => index == records.size - 1) }
    expect read_file_bytes("out/extract-all.csv") == chosen.flat_map(index => records[index])
  })
}
