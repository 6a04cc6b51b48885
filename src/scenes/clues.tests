// The comparison of fields in costly stretches with those elsewhere.
import server/scenarios
import /src/fixtures { trace_of }
import /src/main { with_tool }
import ./inputs { readings }
import ./reports { report_with }
import ./runs { busy, steady_run, write_run, write_slow_run }

test "the faulty monitor is named, and the margins count on neither side" with scenarios {
  with_tool(() => {
    write_slow_run()
    expect report_with("-o out -b 100").contains("""
      Fields of 12 records in costly stretches, against 977 elsewhere
                                         costly        elsewhere        stretches
        monitor is "west"                 83.3%  (10)       0.0%  (0)   2 of 2
        serial is from 300 to under 400   50.0%  (6)        9.5%  (93)  1 of 2
        serial is from 700 to under 800   50.0%  (6)        9.6%  (94)  1 of 2
      """)
    unnamed = report_with("-o bare -b 100 --no-header")
    expect unnamed.contains(`field 2 is "west"`)
  })
}

// A header and 511 rows of 16 bytes, in which each time is shared by `per_time` rows.
fn flights(per_time: Int, flight: fn(Int) -> Int) -> Text {
  var text = "time,mic,flight\n"
  for row in 1..512 {
    minutes = row / per_time
    time = "{(6 + minutes / 60).zero_pad(2)}:{(minutes % 60).zero_pad(2)}"
    text += "{time},{"abcdefgh"[row % 8..row % 8 + 1]},XQ{flight(row).zero_pad(5)}\n"
  }

  text
}

// The rows of the table of clues, with single spaces, if rows 256 to 287 are costly.
fn clues_in(contents: Str, options: Str = "") -> List<Text> {
  stalls = [busy(at: 4608, ticks: 49)]
  write_run(contents, steady_run(8192, buffer: 512, stalls, ticks_per_buffer: 2))
  report = report_with("-o out -b 512 {options}")
  expect report.contains("1  225-288  3584-4607  0.51 s  63.0%   26x")
  rest = report.cut_text(" elsewhere\n").1 else panic("fields are compared")
  rest.cut_text("\n\n").0
    .lines()
    .map(line => line.words().list().join(" "))
    .filter(line => line != "costly elsewhere stretches")
}

test "the times that a stretch happens to cover are no clue" with scenarios {
  with_tool(() => {
    expect clues_in(flights(8, row => row)) == ["Nothing stands out."]
  })
}

test "one flight that's far commoner in a stretch than any other is a clue" with scenarios {
  contents = flights(8, row => if 256 <= row < 288 and row % 4 == 0 { 77_777 } else { row })
  with_tool(() => {
    expect clues_in(contents) == [`flight is "XQ77777" 25.0% (8) 0.0% (0) 1 of 1`]
  })
}

test "the times that a stretch covers are clues, if there are only 32 under the header"
    with scenarios {
  with_tool(() => {
    expect clues_in(flights(16, row => row), "--one-reader") == [
      `time is "06:16" 50.0% (16) 0.0% (0) 1 of 1`,
      `time is "06:17" 50.0% (16) 0.0% (0) 1 of 1`,
    ]
  })
}

test "the separator is guessed, and a field can't act on the terminal" with scenarios {
  with_tool(() => {
    contents = readings().replace(",", each(";", "\t")).replace("west", "\u{1b}[2J")
    write_run(contents, trace_of([(0, 0), (6, 6100), (56, 6100), (70, 20_000)]))
    report = report_with("-o out -b 100")
    expect report.contains("monitor is \"\u{fffd}[2J\"")
  })
}

test "with --separator, numbers that have a decimal comma are compared by size" with scenarios {
  var input = "site;level;flag\n"
  for line in 2..=256 {
    tenths = line % 100 + if line is 153..=160 { 900 } else { 500 }
    input += "school;{tenths / 10},{tenths % 10};dry\n"
  }

  with_tool(() => {
    write_run(input, steady_run(4096, buffer: 128, stalls: [busy(at: 2560, ticks: 30)]))
    expect report_with("-o out -b 128 --separator ';'") == """
      in.csv: 4.0 KiB, 256 lines
      The program exited with code 0 after 0.62 s.

      Processor time           ticks
        measured                  62  0.62 s
        placed in byte ranges     62  0.62 s
        unplaced                   0  0.00 s

      Processor time for each 64 B of input
          0.15 s ┤                                      ██
                 │                                      ██
                 │                                      ██
                 │                                      ██
                 │                                      ██
                 │                                      ██
                 │                                      ██
               0 ┤▄▄▃▃▃▃▃▃▃▃▃▃▃▃▃▃▃▃▃▃▃▃▃▃▃▃▃▃▃▃▃▃▃▃▃▃▃▃██▃▃▃▃▃▃▃▃▃▃▃▃▃▃▃▃▃▃▃▃▃▃▂▂
         suspect └────────────────────────────────────1111────────────────────────
      Resident memory
        20.0 MiB ┤████████████████████████████████████████████████████████████████
                 │████████████████████████████████████████████████████████████████
                 │████████████████████████████████████████████████████████████████
               0 ┤████████████████████████████████████████████████████████████████
             line 1             64              128             192             256

      Suspects, each widened backward by the 128 B buffer
           lines    bytes        time  share  rate    memory  rise
        1  145-160  2304-2559  0.31 s  50.0%   31x  20.0 MiB

      Fields of 8 records in costly stretches, against 239 elsewhere
                                       costly       elsewhere       stretches
        level is from 90 to under 100  100.0%  (8)       0.0%  (0)  1 of 1

      Extracts, each with the header
        extract-1.csv  lines 145-160  256 B

      """
  })
}
