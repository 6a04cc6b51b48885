// Reports by the clock and by memory, and the accounts under every measure.
import server/scenarios { read_file }
import /src/fixtures { trace_of }
import /src/main { with_tool }
import /src/trace { Position, Sample }
import ./inputs { statuses }
import ./reports { amount_in, report_with }
import ./runs { measured, waiting_and_growing, write_run }

test "by the clock, a wait is a suspect, and so is work" with scenarios {
  with_tool(() => {
    write_run(statuses(), waiting_and_growing())
    expect report_with("-o out -b 512 --by clock") == """
      in.csv: 8.0 KiB, 512 lines
      The program exited with code 0 after 3.91 s.

      Clock time                    ms
        measured                 3,910  3.91 s
        placed in byte ranges    3,850  3.85 s
        unplaced                    60  0.06 s
          the input wasn't open     60  0.06 s

      Clock time for each 128 B of input
          0.76 s ┤            ████
                 │            ████
                 │            ████
                 │            ████
                 │            ████
                 │            ████
                 │            ████            ▄▄▄▄
               0 ┤▁▁▁▁▁▁▁▁▁▁▁▁████▁▁▁▁▁▁▁▁▁▁▁▁████▁▁▁▁▁▁▁▁▁▁▁▁▁▁▁▁▁▁▁▁▁▁▁▁▁▁▁▁▁▁▁▁
         suspect └────────11111111────────22222222────────────────────────────────
      Resident memory
        35.5 MiB ┤                                        ████
                 │                                        ████▃▃▃▃▃▃▃▃▃▃▃▃████████
                 │▂▂▂▂▆▆▆▆▆▆▆▆▆▆▆▆▆▆▆▆▆▆▆▆▆▆▆▆▆▆▆▆▆▆▆▆▆▆▆▆████████████████████████
               0 ┤████████████████████████████████████████████████████████████████
             line 1             128             256             384             512

      Suspects, each widened backward by the 512 B buffer
           lines    bytes        time  share  rate    memory  rise
        1  65-128   1024-2047  3.02 s  77.2%  151x  15.5 MiB
        2  193-256  3072-4095  0.52 s  13.3%   26x  15.5 MiB

      Fields of 64 records in costly stretches, against 383 elsewhere
                          costly        elsewhere       stretches
        status is "wind"   25.0%  (16)       0.0%  (0)  1 of 2
        status is "gust"   25.0%  (16)       0.0%  (0)  1 of 2

      Extracts, each with the header
        extract-1.csv  lines 65-128   1.0 KiB
        extract-2.csv  lines 193-256  1.0 KiB

      """

    expect read_file("out/extract-1.csv") == statuses()[..16] + statuses()[1024..2048]
  })
}

test "by memory, a rise is a suspect, even one that follows a fall" with scenarios {
  with_tool(() => {
    write_run(statuses(), waiting_and_growing())
    expect report_with("-o out -b 512 --by memory") == """
      in.csv: 8.0 KiB, 512 lines
      The program exited with code 0 after 3.91 s.

      Memory growth                   bytes
        measured                 41,418,752  39.5 MiB
        placed in byte ranges    33,030,144  31.5 MiB
        unplaced                  8,388,608   8.0 MiB
          the input wasn't open   8,388,608   8.0 MiB

      Memory growth for each 128 B of input
         5.0 MiB ┤                                        ████
                 │                                        ████
                 │                                        ████
                 │                                        ████
                 │                                        ████
                 │    ▂▂▂▂                                ████            ▄▄▄▄
                 │    ████                                ████            ████
               0 ┤    ████                                ████            ████
         suspect └────────────────────────────────────11111111────────22222222────
      Resident memory
        35.5 MiB ┤                                        ████
                 │                                        ████▃▃▃▃▃▃▃▃▃▃▃▃████████
                 │▂▂▂▂▆▆▆▆▆▆▆▆▆▆▆▆▆▆▆▆▆▆▆▆▆▆▆▆▆▆▆▆▆▆▆▆▆▆▆▆████████████████████████
               0 ┤████████████████████████████████████████████████████████████████
             line 1             128             256             384             512

      Suspects, each widened backward by the 512 B buffer
           lines    bytes        growth  share  rate    memory       rise
        1  289-352  4608-5631  20.0 MiB  50.6%   64x  35.5 MiB  +20.0 MiB
        2  417-480  6656-7679   6.0 MiB  15.2%   19x  26.5 MiB   +6.0 MiB

      Fields of 64 records in costly stretches, against 383 elsewhere
                          costly        elsewhere       stretches
        status is "clip"   50.0%  (32)       0.0%  (0)  2 of 2

      Extracts, each with the header
        extract-1.csv  lines 289-352  1.0 KiB
        extract-2.csv  lines 417-480  1.0 KiB

      """
  })
}

test "steady growth has no suspect, whatever was held at first" with scenarios {
  trace = measured([
    (1, 0, 102400, :closed),
    (41, 3, 102400, :at(0)),
    (61, 5, 106496, :at(512)),
    (81, 7, 110592, :at(1024)),
    (101, 9, 114688, :at(1536)),
    (121, 11, 118784, :at(2048)),
    (3121, 11, 118784, :at(2048)),
    (3141, 13, 122880, :at(2560)),
    (3161, 15, 126976, :at(3072)),
    (3181, 17, 131072, :at(3584)),
    (3201, 19, 135168, :at(4096)),
    (3221, 21, 139264, :at(4608)),
    (3241, 23, 143360, :at(5120)),
    (3261, 25, 147456, :at(5632)),
    (3281, 27, 151552, :at(6144)),
    (3301, 29, 155648, :at(6656)),
    (3321, 31, 159744, :at(7168)),
    (3341, 33, 163840, :at(7680)),
    (3361, 35, 167936, :at(8192)),
    (3380, 36, 0, :closed),
  ])

  with_tool(() => {
    write_run(statuses(), trace)
    expect report_with("-o out -b 512 --by memory") == """
      in.csv: 8.0 KiB, 512 lines
      The program exited with code 0 after 3.38 s.

      Memory growth                 bytes
        measured               67,108,864  64.0 MiB
        placed in byte ranges  67,108,864  64.0 MiB
        unplaced                        0       0 B

      Memory growth for each 128 B of input
         1.5 MiB ┤████
                 │████
                 │████▃▃▃▃▃▃▃▃▃▃▃▃▃▃▃▃▃▃▃▃▃▃▃▃▃▃▃▃▃▃▃▃▃▃▃▃▃▃▃▃▃▃▃▃▃▃▃▃▃▃▃▃▃▃▃▃
                 │████████████████████████████████████████████████████████████
                 │████████████████████████████████████████████████████████████
                 │████████████████████████████████████████████████████████████▆▆▆▆
                 │████████████████████████████████████████████████████████████████
               0 ┤████████████████████████████████████████████████████████████████
         suspect └────────────────────────────────────────────────────────────────
      Resident memory
       164.0 MiB ┤                ▁▁▁▁▁▁▁▁▂▂▂▂▃▃▃▃▄▄▄▄▅▅▅▅▅▅▅▅▆▆▆▆▇▇▇▇████████████
                 │▆▆▆▆▆▆▆▆▇▇▇▇████████████████████████████████████████████████████
                 │████████████████████████████████████████████████████████████████
               0 ┤████████████████████████████████████████████████████████████████
             line 1             128             256             384             512

      No stretch was measured to cost over 3 times the typical rate.

      """
  })
}

test "the picture and the costliest part of an extract follow the measure" with scenarios {
  (measure, title, peak, lines) = each(
    ("clock", "Clock time", "0.38 s", "97-128"),
    ("memory", "Memory growth", "2.5 MiB", "321-352"),
  )

  with_tool(() => {
    write_run(statuses(), waiting_and_growing())
    report = report_with("-o out -b 512 --by {measure} --extract-size 512")
    expect report.contains("extract-1.csv  lines {lines} ")
    picture = read_file("out/plot.svg") else panic("cost was placed")
    expect picture.contains(">{title} for each 64 B of in.csv<") and picture.contains(">{peak}<")
    expect picture.contains(">Resident memory<") and picture.contains(">35.5 MiB<")
  })
}

data Gain { ms: u32, ticks: u8, memory: u32, position: Position, waiting_position: Position? }

test "under every measure, the accounts have all that was measured, once" (gains: List<Gain>)
    with scenarios {
  var trace = trace_of([]), elapsed_ms = 0, ticks = 0, growth = 0
  for gain in gains {
    elapsed_ms += Int(gain.ms)
    ticks += Int(gain.ticks)
    memory = Size(gain.memory)
    if trace.samples.last() is some(last) and memory > last.memory {
      growth += memory - last.memory
    }

    trace.samples.push(Sample {
      elapsed_ms,
      ticks,
      position: gain.position,
      memory,
      waiting_position: gain.waiting_position,
    })
  }

  with_tool(() => {
    write_run(statuses(), trace)
    for (measure, total) in [("cpu", ticks), ("clock", elapsed_ms), ("memory", growth)] {
      report = report_with("-o {measure} -b 100 --by {measure}")
      expect amount_in(report, "measured") == total
      expect amount_in(report, "placed in byte ranges") + amount_in(report, "unplaced") == total
    }
  })
}
