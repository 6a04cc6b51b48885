// The notes that end a report.
import server/scenarios { read_file }
import /src/fixtures { trace_of }
import /src/main { with_tool }
import /src/measure { Measure }
import /src/trace { Position, Sample, Ticks, Trace }
import ./inputs { Row, levels, readings, statuses, winds }
import ./reports { notes_in, partial_note, report_with, start_note }
import ./runs { Stall, busy, measured, steady_run, trace_at, waiting_and_growing, write_run }

// The steps of a program that spends ten ticks on each 100 bytes of this range, and reads no
// others.
fn steady_over(from: Size, to: Size) -> List<(Int, Size)> {
  List.filled_by((to - from) / 100 + 1, index => (index * 10, from + index * 100))
}

type Situation =
  | ordinary
  | empty
  | unread
  | tiny
  | stalled_at_end
  | mostly_unplaced
  | long_reads
  | open_quote
  | stopped_early

test "a note says when the report might mislead" with scenarios {
  steady: List<(Int, Size)> = List.filled_by(20, index => (index, index * 1000))
  situation = each(Situation.all)
  case: (Text, List<(Int, Size)>, Int, Str) = match situation {
    :ordinary => (readings(), steady, 1000, "")
    :empty => ("", [(0, 0), (9, 0)], 100, "No time could be placed")
    :unread => (readings(), [], 100, "No time could be placed")
    :tiny => ("a\nb\n", [(0, 4), (90, 4)], 100, "under two buffers long")
    :stalled_at_end => (readings(), [(0, 20_000), (90, 20_000)], 100, "Suspect 1 reaches the end")
    :mostly_unplaced => (readings(), [(90, 0), (92, 20_000)], 100, "Most of the time has no place")
    :long_reads => (readings(), steady, 100, "with --buffer 1000.")
    :open_quote => ("{readings()}\"a\nb\n", steady, 1000, "from line 1,001 on")
    :stopped_early => (readings(), steady_over(0, 6000), 100, "skipped it or stopped early")
  }

  (contents, steps, buffer, expected) = case
  with_tool(() => {
    write_run(contents, trace_of(steps))
    var found = notes_in(report_with("-o out -b {buffer}"))
    if situation is :stopped_early { expect found.pop() == start_note(1, "time") }
    expect found.size == if expected == "" { 0 } else { 1 }
    expect found.all(note => note.contains(expected))
  })
}

const no_growth = "Memory didn't grow while the program's offset could be followed."

test "memory that never rises gets only the note that it didn't grow" with scenarios {
  trace = measured([(0, 0, 900, :at(0)), (900, 90, 800, :at(8192))])
  with_tool(() => {
    write_run(statuses(), trace)
    expect notes_in(report_with("-o out -b 512 --by memory")) == [no_growth]
  })
}

test "a program that only grows before it reads is said not to have grown" with scenarios {
  var trace = steady_run(1024, buffer: 128, closes: true)
  trace.samples[0].memory = 2 << 20
  with_tool(() => {
    write_run(winds(63), trace)
    options = each("--by memory", "--by memory --combine")
    expect report_with("-o out -b 128 {options}") == """
      in.csv: 1.0 KiB, 64 lines
      The program exited with code 0 after 0.09 s.

      Memory growth                   bytes
        measured                 18,874,368  18.0 MiB
        placed in byte ranges             0       0 B
        unplaced                 18,874,368  18.0 MiB
          the input wasn't open  18,874,368  18.0 MiB

      No stretch was measured to cost over 3 times the typical rate.

      Note: Memory didn't grow while the program's offset could be followed.

      """

    expect read_file("out/extract-all.csv") is none
  })
}

test "a program whose offset never moved isn't said not to have grown" with scenarios {
  trace = measured([
    (1, 0, 2048, :closed),
    (20, 2, 20_480, :at(0)),
    (400, 40, 21_504, :at(0)),
    (410, 40, 0, :closed),
  ])

  with_tool(() => {
    write_run(winds(63), trace)
    expect report_with("-o out -b 128 --by memory") == """
      in.csv: 1.0 KiB, 64 lines
      The program exited with code 0 after 0.41 s.

      Memory growth                                            bytes
        measured                                          19,922,944  19.0 MiB
        placed in byte ranges                                      0       0 B
        unplaced                                          19,922,944  19.0 MiB
          the input wasn't open                           18,874,368  18.0 MiB
          the input was open, but its offset was still 0   1,048,576   1.0 MiB

      No stretch was measured to cost over 3 times the typical rate.

      Note: No growth could be placed. The program may have finished between two
            samples, or may read without moving its offset, as mmap and pread do.

      """
  })
}

test "the note that memory didn't grow goes by the clock and options, and is only for memory"
    with scenarios {
  (ms, ticks, waiting_position, options, expected) = each(
    (1, 0, Position.at(8192), "--by memory", no_growth),
    (1 << 50, 0, Position.at(8192), "--by memory", no_growth),
    (0, 9, Position.at(8192), "--by memory", "No growth could be placed."),
    (9, 9, Position.presumed(8192), "--by memory", "No growth could be placed."),
    (9, 9, Position.presumed(8192), "--by memory --one-reader", no_growth),
    (9, 0, Position.at(8192), "--by cpu", "No time could be placed."),
  )

  var trace = measured([(0, 0, 900, :at(0)), (ms, ticks, 900, :at(8192))])
  trace.samples[1].waiting_position = waiting_position
  with_tool(() => {
    write_run(statuses(), trace)
    found = notes_in(report_with("-o out -b 512 {options}"))
    expect found.size == 1 and found[0].starts_with(expected)
  })
}

test "a note says that what a killed program never read wasn't compared" with scenarios {
  input = levels(512, line => line is 121..=128 | 401..=512)
  trace = steady_run(2048, buffer: 128, stalls: [busy(at: 2048, ticks: 50)])
  with_tool(() => {
    write_run(input, Trace { ..trace, ending: :killed(9) })
    expect report_with("-o out -b 128") == """
      in.csv: 8.0 KiB, 512 lines
      The program was killed by signal 9 after 0.66 s.

      Processor time           ticks
        measured                  66  0.66 s
        placed in byte ranges     66  0.66 s
        unplaced                   0  0.00 s

      Processor time for each 128 B of input
          0.51 s ┤               █
                 │               █
                 │               █
                 │               █
                 │               █
                 │               █
                 │               █
               0 ┤▂▂▂▂▂▂▂▂▂▂▂▂▂▂▂█
         suspect └──────────────11────────────────────────────────────────────────
      Resident memory
        20.0 MiB ┤████████████████
                 │████████████████
                 │████████████████
               0 ┤████████████████
             line 1             128             256             384             512

      Suspects, each widened backward by the 128 B buffer
           lines    bytes        time  share  rate    memory  rise
        1  113-128  1792-2047  0.51 s  76.5%   51x  20.0 MiB

      Fields of 8 records in costly stretches, against 143 elsewhere
                       costly       elsewhere       stretches
        flag is "cal"  100.0%  (8)       0.0%  (0)  1 of 1

      Extracts, each with the header
        extract-1.csv  lines 113-128  256 B

      Note: The run didn't cover the whole input. Only bytes 0-2559 were compared.

      """
  })
}

test "a note says that what was read before an attach wasn't compared" with scenarios {
  input = levels(512, line => line is 2..=99 | 377..=384)
  var steps = List<(Size, Ticks, Size, Position)>(), ticks = 0
  for offset in 4096..=8192 by 128 {
    steps.push((10 * ticks, ticks, 20_480, :at(offset)))
    if offset == 6144 {
      ticks += 40
      steps.push((10 * ticks, ticks, 20_480, :at(offset)))
    }

    ticks += 1
  }

  with_tool(() => {
    write_run(input, Trace { ..measured(steps), was_attached: true, ending: :gone })
    expect report_with("-o out -b 128") == """
      in.csv: 8.0 KiB, 512 lines
      The program ended after 0.72 s.

      Processor time           ticks
        measured                  72  0.72 s
        placed in byte ranges     72  0.72 s
        unplaced                   0  0.00 s

      Processor time for each 128 B of input
          0.41 s ┤                                               █
                 │                                               █
                 │                                               █
                 │                                               █
                 │                                               █
                 │                                               █
                 │                                               █
               0 ┤                               ▁▂▂▂▂▂▂▂▂▂▂▂▂▂▂▂█▂▂▂▂▂▂▂▂▂▂▂▂▂▂▂▁
         suspect └──────────────────────────────────────────────11────────────────
      Resident memory
        20.0 MiB ┤                               █████████████████████████████████
                 │                               █████████████████████████████████
                 │                               █████████████████████████████████
               0 ┤                               █████████████████████████████████
             line 1             128             256             384             512

      Suspects, each widened backward by the 128 B buffer
           lines    bytes        time  share  rate    memory  rise
        1  369-384  5888-6143  0.41 s  56.9%   41x  20.0 MiB

      Fields of 8 records in costly stretches, against 248 elsewhere
                       costly       elsewhere       stretches
        flag is "cal"  100.0%  (8)       0.0%  (0)  1 of 1

      Extracts, each with the header
        extract-1.csv  lines 369-384  256 B

      Note: The run didn't cover the whole input. Only bytes 3968-8191 were compared.

      """
  })
}

test "a note says how long the position was unclear, unless that was only a moment" with scenarios {
  ticks = each(4, 5)
  var trace = trace_of([(0, 0), (20, 20_000)])
  trace.samples.push(Sample { elapsed_ms: 250, ticks: 20 + ticks, position: :unclear, memory: 0 })
  with_tool(() => {
    write_run(readings(), trace)
    report = report_with("-o out -b 100")
    expect report.contains("Note: For 0.0{ticks} s, several readers") == (ticks == 5)
  })
}

test "a note names --one-reader if that would place five more ticks" with scenarios {
  ticks = each(4, 5)
  with_tool(() => {
    // It wouldn't place the ticks of the step backward.
    write_run(
      readings(),
      trace_at([(0, :at(900)), (50, :presumed(800)), (50 + ticks, :presumed(800))]),
    )

    expect report_with("-o strict -b 100").contains("--one-reader") == (ticks == 5)
    expect not report_with("-o trusting -b 100 --one-reader").contains("--one-reader")
  })
}

test "the notes about several readers need 50 ms or 5 MiB" with scenarios {
  (measure, ms, kib, is_noted) = each(
    ("clock", 49, 9000, false),
    ("clock", 50, 0, true),
    ("memory", 9000, 5119, false),
    ("memory", 0, 5120, true),
  )

  trace = measured([(0, 0, 0, :at(512)), (ms, 90, kib, :presumed(1024))])
  with_tool(() => {
    write_run(statuses(), trace)
    report = report_with("-o out -b 512 --by {measure}")
    expect report.contains("several readers were at work") == is_noted
    expect report.contains("--one-reader") == is_noted
  })
}

test "by memory, the notes speak of growth and sizes" with scenarios {
  trace =
    measured([(0, 0, 0, :presumed(512)), (10, 0, 30_720, :at(8192)), (20, 0, 40_960, :at(8192))])

  with_tool(() => {
    write_run(statuses(), trace)
    expect notes_in(report_with("-o out -b 512 --by memory")) == [
      "Most of the growth has no place in the input. If the program reads everything before it "
        + "handles any of it, the plot shows only the reading.",
      "For 30.0 MiB of growth, several readers were at work or the offset was hidden. A growing "
        + "part may be missing, or blamed on another reader's lines.",
      "The input was open at several offsets. If each process works only at the descriptor that "
        + "last moved, report again with --one-reader to place 30.0 MiB more.",
      "Suspect 1 reaches the end of the input, so its growth may be work that came after the "
        + "reading, such as sorting or saving.",
    ]
  })
}

test "a steady program has no suspects without a warning, whichever part of the input it reads" (
  start: u8,
  length: u8,
) with scenarios {
  from = Int(start) % 197 * 100
  to = min(from + 300 + Int(length) * 100, 20_000)
  with_tool(() => {
    write_run(readings(), trace_of(steady_over(from, to)))
    found = notes_in(report_with("-o out -b 100"))
    expect found.any(note => note.contains("skipped it or stopped early"))
      == (read_file("out/extract-1.csv") is not none)
  })
}

test "the note about too little to measure is only for time" with scenarios {
  measure = each("cpu", "clock", "memory")
  trace = measured([(0, 0, 0, :at(0)), (900, 90, 90 * 1024, :at(2048))])
  with_tool(() => {
    write_run(statuses(), trace)
    report = report_with("-o out -b 512 --by {measure}")
    expect report.contains("  1  1-128  0-2047  ")
    expect report.contains("too little") == (measure != "memory")
  })
}

test "an extract that's only part of its suspect has a note, which gives the size for all of it"
    with scenarios {
  // The program passes 1,024 bytes between two samples, and grows on the last of them.
  var trace = steady_run(7296, buffer: 128)
  for edit sample in trace.samples {
    if sample.position is :at(offset) and offset > 4096 {
      sample = Sample { ..sample, position: :at(offset + 896), memory: 56 << 20 }
    }
  }

  with_tool(() => {
    write_run(levels(512, line => line == 320), trace)
    partial = report_with("-o out -b 128 --by memory --extract-size 256")
    expect partial == """
      in.csv: 8.0 KiB, 512 lines
      The program exited with code 0 after 0.57 s.

      Memory growth                 bytes
        measured               37,748,736  36.0 MiB
        placed in byte ranges  37,748,736  36.0 MiB
        unplaced                        0       0 B

      Memory growth for each 128 B of input
         4.0 MiB ┤                               █████████
                 │                               █████████
                 │                               █████████
                 │                               █████████
                 │                               █████████
                 │                               █████████
                 │                               █████████
               0 ┤                               █████████
         suspect └──────────────────────────────1111111111────────────────────────
      Resident memory
        56.0 MiB ┤                               █████████████████████████████████
                 │                               █████████████████████████████████
                 │▄▄▄▄▄▄▄▄▄▄▄▄▄▄▄▄▄▄▄▄▄▄▄▄▄▄▄▄▄▄▄█████████████████████████████████
               0 ┤████████████████████████████████████████████████████████████████
             line 1             128             256             384             512

      Suspects, each widened backward by the 128 B buffer
           lines    bytes        growth   share  rate    memory       rise
        1  241-320  3840-5119  36.0 MiB  100.0%   51x  56.0 MiB  +36.0 MiB

      Fields of 72 records in costly stretches, against 431 elsewhere
        Nothing stands out.

      Extracts, each with the header
        extract-1.csv  lines 249-264  256 B  (its costliest part)

      Note: An extract that is only part of its suspect may leave out the costly
            records. Report again with --extract-size 1280 to get them all.

      """

    expect report_with("-o again -b 128 --by memory --extract-size 1280")
      == partial.cut_text("lines 249-264").0 + "lines 241-320  1.3 KiB\n"
  })
}

// Writes a run that stalls for various times, on records of various sizes.
fn write_drawn_run(rows: [Row], stalls: [u8]) {
  input = rows.flat_map(row => row.bytes())
  pauses = stalls.map(stall => {
    Stall { at: min(Int(stall) % input.size / 2 * 2 + 2, input.size), ticks: 20 + Int(stall) }
  })

  write_run(input, steady_run(input.size, buffer: 2, stalls: pauses, closes: true))
}

// The first and last byte in each row of the table of suspects.
fn suspect_bytes(report: Str) -> List<(Int, Int)> {
  table = report.cut_text(" rise\n").1 else return []
  table.cut_text("\n\n").0.lines().filter_map(row => {
    (first, last) = (try row.words().get(2)).cut('-')
    (try first.to_int(), try (try last).to_int())
  })
}

test "whatever the records and stalls, there's one note just if an extract is partial, and it works" (
  rows: [Row; 16],
  stalls: [u8; 4],
  extract_size: u8,
  top: u8,
) with scenarios {
  options = "-b 2 --separator , --top {top % 4 + 1}"
  with_tool(() => {
    write_drawn_run(rows, stalls)
    report = report_with("-o out {options} --extract-size {extract_size % 8 + 1}")
    found = notes_in(report).filter(note => note.contains("--extract-size"))
    if not report.contains("(its costliest part)") {
      expect found == []
      return
    }

    largest = suspect_bytes(report).map(((first, last)) => last + 1 - first).max()
      else panic("there's a suspect")
    expect found == [partial_note(largest)]
    again = report_with("-o again {options} --extract-size {largest}")
    expect suspect_bytes(again) == suspect_bytes(report)
    expect not again.contains("(its costliest part)") and not again.contains("--extract-size")
  })
}

test "a suspect at the start of the input has a note, as after a header and then mmap"
    with scenarios {
  trace = measured([
    (1, 0, 20_480, :closed),
    (11, 1, 20_480, :at(128)),
    (1011, 101, 20_480, :at(128)),
    (1021, 102, 20_480, :closed),
  ])

  with_tool(() => {
    write_run(levels(256, line => line is 200..=209), trace)
    expect report_with("-o out -b 128") == """
      in.csv: 4.0 KiB, 256 lines
      The program exited with code 0 after 1.02 s.

      Processor time             ticks
        measured                   102  1.02 s
        placed in byte ranges      100  1.00 s
        unplaced                     2  0.02 s
          the input wasn't open      2  0.02 s

      Processor time for each 64 B of input
          0.50 s ┤██
                 │██
                 │██
                 │██
                 │██
                 │██
                 │██
               0 ┤██
         suspect └11──────────────────────────────────────────────────────────────
      Resident memory
        20.0 MiB ┤██
                 │██
                 │██
               0 ┤██
             line 1             64              128             192             256

      Suspects, each widened backward by the 128 B buffer
           lines  bytes    time  share  rate    memory  rise
        1  1-8    0-127  1.00 s  98.0%  640x  20.0 MiB

      Fields of 7 records in costly stretches, against 248 elsewhere
        Nothing stands out.

      Extracts, each with the header
        extract-1.csv  lines 1-8  128 B

      Note: Suspect 1 reaches the start of the input, so its time may be start-up
            work, or work on bytes read by mmap or pread.

      """
  })
}

type FirstRead = Size where it <= 400

test "resting after the first read gets the note about the start, just if it's within two buffers" (
  first_read: FirstRead,
  measure: Measure,
) with scenarios {
  with_tool(() => {
    trace = measured([(0, 0, 0, :at(first_read)), (1000, 100, 100 * 1024, :at(first_read))])
    write_run(levels(256, _ => false), trace)
    found = notes_in(report_with("-o out -b 128 --by {measure.name}"))
    if first_read == 0 {
      expect found.size == 1 and found[0].contains("as mmap and pread do")
    } else {
      // A costly stretch starts on a bin, which is 16 bytes.
      noun = if measure is :memory { "growth" } else { "time" }
      expect found == if first_read < 2 * 128 + 16 { [start_note(1, noun)] } else { [] }
    }
  })
}

test "the note about the start goes by a listed suspect's widened range, between two other notes"
    with scenarios {
  end_note = "Suspect 1 reaches the end of the input, so its time may be work that came after the "
    + "reading, such as sorting or saving."
  (stall, options, expected) = each(
    (256, "--extract-size 16", [partial_note(512), start_note(2, "time"), end_note].join(" ")),
    (256, "--top 1", end_note),
    (384, "", end_note),
  )

  // The header is long, so the early stall's row starts at byte 0 wherever that is.
  input = "x".repeat(496) + levels(225, _ => false)
  with_tool(() => {
    stalls = [busy(at: stall, ticks: 20), busy(at: 4096, ticks: 40)]
    write_run(input, steady_run(4096, buffer: 128, stalls))
    expect notes_in(report_with("-o out -b 128 {options}")).join(" ") == expected
  })
}

test "a report on processor time says what the other measures would add" with scenarios {
  with_tool(() => {
    write_run(statuses(), waiting_and_growing())
    expect report_with("-o out -b 512 {each("", "--by cpu")}") == """
      in.csv: 8.0 KiB, 512 lines
      The program exited with code 0 after 3.91 s.

      Processor time             ticks
        measured                    89  0.89 s
        placed in byte ranges       85  0.85 s
        unplaced                     4  0.04 s
          the input wasn't open      4  0.04 s

      Processor time for each 128 B of input
          0.13 s ┤                            ████
                 │                            ████
                 │                            ████
                 │                            ████
                 │                            ████
                 │                            ████
                 │                            ████
               0 ┤▄▄▄▄▄▄▄▄▃▃▃▃▃▃▃▃▃▃▃▃▃▃▃▃▃▃▃▃████▃▃▃▃▃▃▃▃▄▄▄▄▃▃▃▃▃▃▃▃▃▃▃▃▄▄▄▄▂▂▂▂
         suspect └────────────────────────11111111────────────────────────────────
      Resident memory
        35.5 MiB ┤                                        ████
                 │                                        ████▃▃▃▃▃▃▃▃▃▃▃▃████████
                 │▂▂▂▂▆▆▆▆▆▆▆▆▆▆▆▆▆▆▆▆▆▆▆▆▆▆▆▆▆▆▆▆▆▆▆▆▆▆▆▆████████████████████████
               0 ┤████████████████████████████████████████████████████████████████
             line 1             128             256             384             512

      Suspects, each widened backward by the 512 B buffer
           lines    bytes        time  share  rate    memory  rise
        1  193-256  3072-4095  0.52 s  58.4%   26x  15.5 MiB

      Fields of 32 records in costly stretches, against 447 elsewhere
                          costly        elsewhere       stretches
        status is "gust"   50.0%  (16)       0.0%  (0)  1 of 1

      Extracts, each with the header
        extract-1.csv  lines 193-256  1.0 KiB

      Note: The program waited for over half of the run, and waiting isn't plotted.
      Note: Report again with --by clock to see 1 more stretch.
      Note: Report again with --by memory to see 2 more stretches.

      """
  })
}

test "the notes that name other measures count unlisted suspects, and go by the same options"
    with scenarios {
  stalls = [
    busy(at: 1024, ticks: 90),
    Stall { at: 2560, ms: 500, ticks: 50, mib: 20 },
    Stall { at: 4096, ms: 100 },
    Stall { at: 5632, ms: 300 },
    Stall { at: 7168, ms: 300, mib: 20 },
  ]

  var trace = steady_run(8192, buffer: 512, stalls, ticks_per_buffer: 2)
  for edit sample in trace.samples {
    if sample.position is :at(7168) { sample.waiting_position = :presumed(7168) }
  }

  (options, expected) = each(
    ("--top 1", "clock to see 2 more stretches."),
    ("--factor 8", "clock to see 1 more stretch."),
    ("--one-reader", "clock to see 3 more stretches. memory to see 1 more stretch."),
    ("--by clock", ""),
    ("--by memory", ""),
  )

  with_tool(() => {
    write_run(statuses(), trace)
    found = notes_in(report_with("-o out -b 512 {options}"))
    expect found.filter_map(note => note.strip_prefix("Report again with --by ")).join(" ")
      == expected
  })
}

test "the notes on the end, the buffer, a quote, waiting and --by come in that order"
    with scenarios {
  input = levels(512, line => line == 512).replace("cal", `"dr`)
  stalls = [Stall { at: 4096, ms: 3000 }, busy(at: 8192, ticks: 40)]
  with_tool(() => {
    write_run(input, steady_run(8192, buffer: 256, stalls, ticks_per_buffer: 2))
    expect report_with("-o out -b 128") == """
      in.csv: 8.0 KiB, 512 lines
      The program exited with code 0 after 4.04 s.

      Processor time           ticks
        measured                 104  1.04 s
        placed in byte ranges    104  1.04 s
        unplaced                   0  0.00 s

      Processor time for each 128 B of input
          0.41 s ┤                                                               █
                 │                                                               █
                 │                                                               █
                 │                                                               █
                 │                                                               █
                 │                                                               █
                 │                                                               █
               0 ┤▂▃▂▃▂▃▂▃▂▃▂▃▂▃▂▃▂▃▂▃▂▃▂▃▂▃▂▃▂▃▂▃▂▃▂▃▂▃▂▃▂▃▂▃▂▃▂▃▂▃▂▃▂▃▂▃▂▃▂▃▂▃▂█
         suspect └──────────────────────────────────────────────────────────────11
      Resident memory
        20.0 MiB ┤████████████████████████████████████████████████████████████████
                 │████████████████████████████████████████████████████████████████
                 │████████████████████████████████████████████████████████████████
               0 ┤████████████████████████████████████████████████████████████████
             line 1             128             256             384             512

      Suspects, each widened backward by the 128 B buffer
           lines    bytes        time  share  rate    memory  rise
        1  497-512  7936-8191  0.41 s  39.1%   41x  20.0 MiB

      Fields of 8 records in costly stretches, against 495 elsewhere
                       costly       elsewhere       stretches
        flag is ""dr"   12.5%  (1)       0.0%  (0)  1 of 1

      Extracts, each with the header
        extract-1.csv  lines 497-512  256 B

      Note: Suspect 1 reaches the end of the input, so its time may be work that came
            after the reading, such as sorting or saving.
      Note: The program seems to read 256 B at a time, so the suspects may start too
            late. Report again with --buffer 256.
      Note: A quote is never closed, so everything from line 512 on counts as one
            record. If each line is a record, report again with --no-quotes.
      Note: The program waited for over half of the run, and waiting isn't plotted.
      Note: Report again with --by clock to see 1 more stretch.

      """
  })
}
