// What the numbered extracts hold.
import server/scenarios { read_file, read_file_bytes }
import /src/fixtures { trace_of }
import /src/main { with_tool }
import ./inputs { Row, awkward_header, levels, line_breaks, readings }
import ./reports { report_with }
import ./runs { busy, steady_run, write_run, write_slow_run }

fn reading_lines(first: Int, last: Int) -> Text { readings()[20 * (first - 1)..20 * last] }

test "an extract is the header and the suspect's lines, or the costliest of them" with scenarios {
  with_tool(() => {
    write_slow_run()
    header = reading_lines(1, 1)
    _ = report_with("-o out -b 100")
    expect read_file("out/extract-1.csv") == header + reading_lines(695, 705)
    expect read_file("out/extract-2.csv") == header + reading_lines(296, 306)
    expect read_file("out/extract-3.csv") is none

    small = report_with("-o small -b 100 --extract-size 108")
    expect small.contains("extract-1.csv  lines 700-705  120 B  (its costliest part)")
    expect read_file("small/extract-1.csv") == header + reading_lines(700, 705)

    _ = report_with("-o bare -b 100 --no-header")
    expect read_file("bare/extract-1.csv") == reading_lines(695, 705)
  })
}

// Checks the extract, and the lines and bytes in the report, for a program that stalled at
// `offset`.
fn check_stall(records: [List<u8>], offset: Size, buffer: Int) {
  header = concat([awkward_header])
  contents = header + records.flat_map(record => record)
  var expected = copy header, start = 0, from = contents.size, to = 0
  for index, record in [header] + records {
    if start < offset and start + record.size > offset - 2 * buffer {
      if index > 0 { expected.extend(record) }
      from = min(from, start)
      to = start + record.size
    }

    start += record.size
  }

  (first, last) = (1 + line_breaks(contents[..from]), 1 + line_breaks(contents[..to - 1]))
  lines = "{first.with_commas()}-{last.with_commas()}"
  with_tool(() => {
    write_run(contents, trace_of([(0, offset), (100, offset)]))
    report = report_with("-o out -b {buffer} --separator ,")
    expect read_file_bytes("out/extract-1.csv") == expected
    expect report.words().list().join(" ").contains(" rise 1 {lines} {from}-{to - 1} ")
    expect report.contains("extract-1.csv  lines {lines} ")
  })
}

test "an extract is the header and every record within two buffers of a stall" (
  rows: List<Row>,
  has_last_line: Bool,
  stall: u8,
  buffer_choice: u8,
) with scenarios {
  var records = rows.map(row => row.bytes())
  if has_last_line { records.push(concat(["no,ending"])) }
  size = awkward_header.size + records.sum(record => record.size)
  check_stall(records, Int(stall) % size + 1, Int(buffer_choice % 7) + 1)
}

test "an extract has whole records, even one that's longer than a chunk of the input"
    with scenarios {
  long = concat(["\"", "a,\"\"\n".repeat(30_000), "\",1\n"])
  records = [Row.crlf.bytes(), long] + Row.all.map(row => row.bytes())
  check_stall(records, each(70_000, awkward_header.size + long.size + 30), 7)
}

test "suspects that share a record each have all of it, and it's compared once" with scenarios {
  input = levels(256, line => line == 20).replace("cal", `"dr`)
  with_tool(() => {
    stalls = [busy(at: 1024, ticks: 40), busy(at: 2560, ticks: 20)]
    write_run(input, steady_run(4096, buffer: 128, stalls))
    expect report_with("-o out -b 128") == """
      in.csv: 4.0 KiB, 256 lines
      The program exited with code 0 after 0.92 s.

      Processor time           ticks
        measured                  92  0.92 s
        placed in byte ranges     92  0.92 s
        unplaced                   0  0.00 s

      Processor time for each 64 B of input
          0.20 s ┤              ██
                 │              ██
                 │              ██
                 │              ██                      ▁▁
                 │              ██                      ██
                 │              ██                      ██
                 │              ██                      ██
               0 ┤▃▃▂▂▂▂▂▂▂▂▂▂▂▂██▂▂▂▂▂▂▂▂▂▂▂▂▂▂▂▂▂▂▂▂▂▂██▂▂▂▂▂▂▂▂▂▂▂▂▂▂▂▂▂▂▂▂▂▂▁▁
         suspect └────────────1111────────────────────2222────────────────────────
      Resident memory
        20.0 MiB ┤████████████████████████████████████████████████████████████████
                 │████████████████████████████████████████████████████████████████
                 │████████████████████████████████████████████████████████████████
               0 ┤████████████████████████████████████████████████████████████████
             line 1             20              20              20              20

      Suspects, each widened backward by the 128 B buffer
           lines   bytes       time  share  rate    memory  rise
        1  20-256  304-4095  0.41 s  44.6%   41x  20.0 MiB
        2  20-256  304-4095  0.21 s  22.8%   21x  20.0 MiB

      Fields of 1 record in costly stretches, against 18 elsewhere
                                                               costly       elsewhere       stretches
        flag is ""dr\u{fffd}church,52.5,dry\u{fffd}school,55.0,dry\u{fffd}chur..."  100.0%  (1)       0.0%  (0)  1 of 1

      Extracts, each with the header
        extract-1.csv  lines 20-256  3.7 KiB
        extract-2.csv  lines 20-256  3.7 KiB

      Note: A quote is never closed, so everything from line 20 on counts as one
            record. If each line is a record, report again with --no-quotes.

      """

    for rank in 1..=2 {
      expect read_file("out/extract-{rank}.csv") == input[..16] + input[304..]
    }
  })
}

test "with --no-quotes, a stray quote joins no lines" with scenarios {
  flagged = levels(256, line => line is 57..=64 | 153..=160)
  input = flagged[..316] + `"dr` + flagged[319..]
  stalls = [busy(at: 1024, ticks: 40), busy(at: 2560, ticks: 20)]
  with_tool(() => {
    write_run(input, steady_run(4096, buffer: 128, stalls))
    expect report_with("-o out -b 128 --no-quotes") == """
      in.csv: 4.0 KiB, 256 lines
      The program exited with code 0 after 0.92 s.

      Processor time           ticks
        measured                  92  0.92 s
        placed in byte ranges     92  0.92 s
        unplaced                   0  0.00 s

      Processor time for each 64 B of input
          0.20 s ┤              ██
                 │              ██
                 │              ██
                 │              ██                      ▁▁
                 │              ██                      ██
                 │              ██                      ██
                 │              ██                      ██
               0 ┤▃▃▂▂▂▂▂▂▂▂▂▂▂▂██▂▂▂▂▂▂▂▂▂▂▂▂▂▂▂▂▂▂▂▂▂▂██▂▂▂▂▂▂▂▂▂▂▂▂▂▂▂▂▂▂▂▂▂▂▁▁
         suspect └────────────1111────────────────────2222────────────────────────
      Resident memory
        20.0 MiB ┤████████████████████████████████████████████████████████████████
                 │████████████████████████████████████████████████████████████████
                 │████████████████████████████████████████████████████████████████
               0 ┤████████████████████████████████████████████████████████████████
             line 1             64              128             192             256

      Suspects, each widened backward by the 128 B buffer
           lines    bytes        time  share  rate    memory  rise
        1  49-64    768-1023   0.41 s  44.6%   41x  20.0 MiB
        2  145-160  2304-2559  0.21 s  22.8%   21x  20.0 MiB

      Fields of 16 records in costly stretches, against 223 elsewhere
                       costly        elsewhere       stretches
        flag is "cal"  100.0%  (16)       0.0%  (0)  2 of 2

      Extracts, each with the header
        extract-1.csv  lines 49-64    256 B
        extract-2.csv  lines 145-160  256 B

      """
  })
}
