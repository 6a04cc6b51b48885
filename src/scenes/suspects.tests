// Which stretches a report lists as suspects.
import server/scenarios
import /src/main { with_tool }
import /src/trace { Sample, Trace }
import ./inputs { levels }
import ./reports { notes_in, report_with }
import ./runs { Stall, busy, measured, steady_run, write_run, write_slow_run }

test "suspects are listed by line, costliest first" with scenarios {
  with_tool(() => {
    write_slow_run()
    report = report_with("-o out -b 100")
    expect report.contains("""
      Suspects, each widened backward by the 100 B buffer
           lines    bytes          time  share  rate     memory        rise
        1  695-705  13880-14099  1.00 s  58.3%  940x  172.0 KiB  +106.0 KiB
        2  296-306  5900-6119    0.50 s  29.2%  471x   66.0 KiB   +58.0 KiB
      """)
    expect report_with("-o top -b 100 --top 1").contains("and 1 more")
  })
}

test "rises that each stand out are separate suspects, even one buffer apart" with scenarios {
  input = levels(512, line => line is 129..=136 | 169..=176 | 185..=192)
  rises = [
    Stall { at: 2176, ms: 10, mib: 20 },
    Stall { at: 2816, ms: 10, mib: 12 },
    Stall { at: 3072, ms: 10, mib: 8 },
  ]

  with_tool(() => {
    write_run(input, steady_run(8192, buffer: 128, stalls: rises))
    expect report_with("-o out -b 128 --by memory") == """
      in.csv: 8.0 KiB, 512 lines
      The program exited with code 0 after 0.67 s.

      Memory growth                 bytes
        measured               41,943,040  40.0 MiB
        placed in byte ranges  41,943,040  40.0 MiB
        unplaced                        0       0 B

      Memory growth for each 128 B of input
        20.0 MiB ┤                █
                 │                █
                 │                █
                 │                █    ▇
                 │                █    █ ▂
                 │                █    █ █
                 │                █    █ █
               0 ┤                █    █ █
         suspect └───────────────11───2233────────────────────────────────────────
      Resident memory
        60.0 MiB ┤                     ▄▄█████████████████████████████████████████
                 │                ▆▆▆▆▆███████████████████████████████████████████
                 │▃▃▃▃▃▃▃▃▃▃▃▃▃▃▃▃████████████████████████████████████████████████
               0 ┤████████████████████████████████████████████████████████████████
             line 1             128             256             384             512

      Suspects, each widened backward by the 128 B buffer
           lines    bytes        growth  share  rate    memory       rise
        1  121-136  1920-2175  20.0 MiB  50.0%  256x  40.0 MiB  +20.0 MiB
        2  161-176  2560-2815  12.0 MiB  30.0%  154x  52.0 MiB  +12.0 MiB
        3  177-192  2816-3071   8.0 MiB  20.0%  102x  60.0 MiB   +8.0 MiB

      Fields of 24 records in costly stretches, against 463 elsewhere
                       costly        elsewhere       stretches
        flag is "cal"  100.0%  (24)       0.0%  (0)  3 of 3

      Extracts, each with the header
        extract-1.csv  lines 121-136  256 B
        extract-2.csv  lines 161-176  256 B
        extract-3.csv  lines 177-192  256 B

      """
  })
}

test "rises that are each too small to stand out add up to one suspect" with scenarios {
  input = levels(512, line => line is 129..=136 | 145..=152 | 161..=168 | 177..=184)
  rises = List.filled_by(4, index => Stall { at: 2176 + 256 * index, ms: 10, mib: 2 })
  with_tool(() => {
    write_run(input, steady_run(8192, buffer: 128, stalls: rises))
    expect report_with("-o out -b 128 --by memory") == """
      in.csv: 8.0 KiB, 512 lines
      The program exited with code 0 after 0.68 s.

      Memory growth                bytes
        measured               8,388,608  8.0 MiB
        placed in byte ranges  8,388,608  8.0 MiB
        unplaced                       0      0 B

      Memory growth for each 128 B of input
         2.0 MiB ┤                █ █ █ █
                 │                █ █ █ █
                 │                █ █ █ █
                 │                █ █ █ █
                 │                █ █ █ █
                 │                █ █ █ █
                 │                █ █ █ █
               0 ┤                █ █ █ █
         suspect └───────────────11111111─────────────────────────────────────────
      Resident memory
        28.0 MiB ┤                ▂▂▄▄▆▆██████████████████████████████████████████
                 │▇▇▇▇▇▇▇▇▇▇▇▇▇▇▇▇████████████████████████████████████████████████
                 │████████████████████████████████████████████████████████████████
               0 ┤████████████████████████████████████████████████████████████████
             line 1             128             256             384             512

      Suspects, each widened backward by the 128 B buffer
           lines    bytes       growth   share  rate    memory      rise
        1  121-184  1920-2943  8.0 MiB  100.0%   15x  28.0 MiB  +8.0 MiB

      Fields of 56 records in costly stretches, against 447 elsewhere
                       costly        elsewhere       stretches
        flag is "cal"   57.1%  (32)       0.0%  (0)  1 of 1

      Extracts, each with the header
        extract-1.csv  lines 121-184  1.0 KiB

      """
  })
}

// Writes a run that stalls for five ticks on every 24th line, this many times, or six at some.
fn write_brief_stalls(count: Size, longer: [Size]) {
  stalls = List.filled_by(count, index => {
    offset = 512 + 384 * index
    busy(at: offset, ticks: if longer.has(offset) { 6 } else { 5 })
  })

  write_run(
    levels(512, line => line % 24 == 5 and 1 <= line / 24 <= count),
    steady_run(8192, buffer: 128, stalls),
  )
}

test "stalls that are each too brief are suspects, if together they cost much" with scenarios {
  with_tool(() => {
    write_brief_stalls(20, [2048, 4736, 6272])
    expect report_with("-o out -b 128 --top 3") == """
      in.csv: 8.0 KiB, 512 lines
      The program exited with code 0 after 1.67 s.

      Processor time           ticks
        measured                 167  1.67 s
        placed in byte ranges    167  1.67 s
        unplaced                   0  0.00 s

      Processor time for each 128 B of input
          0.07 s ┤               █                    █           █
                 │   ▇  ▇  ▇  ▇  █  ▇  ▇  ▇  ▇  ▇  ▇  █  ▇  ▇  ▇  █  ▇  ▇  ▇  ▇
                 │   █  █  █  █  █  █  █  █  █  █  █  █  █  █  █  █  █  █  █  █
                 │   █  █  █  █  █  █  █  █  █  █  █  █  █  █  █  █  █  █  █  █
                 │   █  █  █  █  █  █  █  █  █  █  █  █  █  █  █  █  █  █  █  █
                 │   █  █  █  █  █  █  █  █  █  █  █  █  █  █  █  █  █  █  █  █
                 │▆▂▂█▂▂█▂▂█▂▂█▂▂█▂▂█▂▂█▂▂█▂▂█▂▂█▂▂█▂▂█▂▂█▂▂█▂▂█▂▂█▂▂█▂▂█▂▂█▂▂█▂▂
               0 ┤███████████████████████████████████████████████████████████████▅
         suspect └──────────────11───────────────────22──────────33───────────────
      Resident memory
        20.0 MiB ┤████████████████████████████████████████████████████████████████
                 │████████████████████████████████████████████████████████████████
                 │████████████████████████████████████████████████████████████████
               0 ┤████████████████████████████████████████████████████████████████
             line 1             128             256             384             512

      Suspects, each widened backward by the 128 B buffer
           lines    bytes        time  share  rate    memory  rise
        1  113-128  1792-2047  0.07 s   4.2%    7x  20.0 MiB
        2  281-296  4480-4735  0.07 s   4.2%    7x  20.0 MiB
        3  377-392  6016-6271  0.07 s   4.2%    7x  20.0 MiB
        and 17 more, which a larger --top lists

      Fields of 160 records in costly stretches, against 191 elsewhere
                       costly        elsewhere       stretches
        flag is "cal"   12.5%  (20)       0.0%  (0)  20 of 20

      Extracts, each with the header
        extract-1.csv  lines 113-128  256 B
        extract-2.csv  lines 281-296  256 B
        extract-3.csv  lines 377-392  256 B

      """
  })
}

test "brief stalls that add up to under half a second aren't suspects" with scenarios {
  with_tool(() => {
    write_brief_stalls(12, [])
    expect report_with("-o out -b 128") == """
      in.csv: 8.0 KiB, 512 lines
      The program exited with code 0 after 1.24 s.

      Processor time           ticks
        measured                 124  1.24 s
        placed in byte ranges    124  1.24 s
        unplaced                   0  0.00 s

      Processor time for each 128 B of input
          0.06 s ┤   █  █  █  █  █  █  █  █  █  █  █  █
                 │   █  █  █  █  █  █  █  █  █  █  █  █
                 │   █  █  █  █  █  █  █  █  █  █  █  █
                 │   █  █  █  █  █  █  █  █  █  █  █  █
                 │   █  █  █  █  █  █  █  █  █  █  █  █
                 │   █  █  █  █  █  █  █  █  █  █  █  █
                 │█▃▃█▃▃█▃▃█▃▃█▃▃█▃▃█▃▃█▃▃█▃▃█▃▃█▃▃█▃▃█▃▃▃▃▃▃▃▃▃▃▃▃▃▃▃▃▃▃▃▃▃▃▃▃▃▃
               0 ┤███████████████████████████████████████████████████████████████▆
         suspect └────────────────────────────────────────────────────────────────
      Resident memory
        20.0 MiB ┤████████████████████████████████████████████████████████████████
                 │████████████████████████████████████████████████████████████████
                 │████████████████████████████████████████████████████████████████
               0 ┤████████████████████████████████████████████████████████████████
             line 1             128             256             384             512

      No stretch was measured to cost over 3 times the typical rate.

      """
  })
}

test "brief waits are found by the clock, and counted by the note that names it" with scenarios {
  waits = List.filled_by(20, index => Stall { at: 512 + 384 * index, ms: 50 })
  with_tool(() => {
    write_run(levels(512, _ => false), steady_run(8192, buffer: 128, stalls: waits, closes: true))
    expect report_with("-o clock -b 128 --by clock").contains("  and 10 more, which")
    expect notes_in(report_with("-o cpu -b 128")).last()
      == "Report again with --by clock to see 20 more stretches."
  })
}

test "--factor 2 finds a stretch that's a little slow, after a pass to count the lines"
    with scenarios {
  var input = "site,flight,mic\n"
  for line in 2..=256 {
    input += "school,{if line is 129..=160 { "X-" } else { "XQ" }}{line.zero_pad(3)},m1\n"
  }

  stalls = List.filled_by(4, index => busy(at: 2176 + 128 * index, ticks: 14))
  importing = steady_run(4096, buffer: 128, stalls, ticks_per_buffer: 10).samples[1..]
    .map(sample => Sample { ..sample, elapsed_ms: sample.elapsed_ms + 21, ticks: sample.ticks + 2 })
  counting = measured([(1, 0, 20_480, :closed), (2, 0, 20_480, :at(0)), (3, 0, 20_480, :at(4096))])
  with_tool(() => {
    write_run(input, Trace { ..counting, samples: counting.samples + importing })
    expect report_with("-o out -b 128 --factor 2") == """
      in.csv: 4.0 KiB, 256 lines
      The program exited with code 0 after 3.78 s.

      Processor time                                ticks
        measured                                      378  3.78 s
        placed in byte ranges                         376  3.76 s
        unplaced                                        2  0.02 s
          the offset went backward or past the end      2  0.02 s

      Processor time for each 64 B of input
          0.12 s ┤                                ████████
                 │                                ████████
                 │                                ████████
                 │██                              ████████
                 │██▃▃▃▃▃▃▃▃▃▃▃▃▃▃▃▃▃▃▃▃▃▃▃▃▃▃▃▃▃▃████████▃▃▃▃▃▃▃▃▃▃▃▃▃▃▃▃▃▃▃▃▃▃
                 │██████████████████████████████████████████████████████████████
                 │██████████████████████████████████████████████████████████████▆▆
               0 ┤████████████████████████████████████████████████████████████████
         suspect └──────────────────────────────1111111111────────────────────────
      Resident memory
        20.0 MiB ┤████████████████████████████████████████████████████████████████
                 │████████████████████████████████████████████████████████████████
                 │████████████████████████████████████████████████████████████████
               0 ┤████████████████████████████████████████████████████████████████
             line 1             64              128             192             256

      Suspects, each widened backward by the 128 B buffer
           lines    bytes        time  share  rate    memory  rise
        1  121-160  1920-2559  0.96 s  25.4%    2x  20.0 MiB

      Fields of 32 records in costly stretches, against 215 elsewhere
                                     costly        elsewhere       stretches
        flight is shaped like "a-9"  100.0%  (32)       0.0%  (0)  1 of 1

      Extracts, each with the header
        extract-1.csv  lines 121-160  640 B

      """
  })
}
