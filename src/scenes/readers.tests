// Where cost goes when the input is open at several offsets, with and without --one-reader.
import server/scenarios
import /src/main { with_tool }
import /src/trace { Position, Trace }
import ./inputs { readings, statuses }
import ./reports { amount_in, report_with }
import ./runs { measured, trace_at, waiting_and_growing, write_run }

data Step { ticks: u8, offset: u16, is_presumed: Bool }

test "presumed offsets count as unclear, or with --one-reader as certain, and no tick is lost" (
  steps: List<Step>,
) with scenarios {
  var saved = List<(Int, Position)>(), certain = copy saved, unclear = copy saved, ticks = 0
  for step in steps {
    ticks += Int(step.ticks)
    offset = Size(step.offset)
    saved.push((ticks, if step.is_presumed { :presumed(offset) } else { :at(offset) }))
    certain.push((ticks, :at(offset)))
    unclear.push((ticks, if step.is_presumed { :unclear } else { :at(offset) }))
  }

  with_tool(() => {
    write_run(readings(), trace_at(saved))
    strict = report_with("-o strict -b 100")
    trusting = report_with("-o trusting -b 100 --one-reader")
    for report in [strict, trusting] {
      expect amount_in(report, "placed in byte ranges") + amount_in(report, "unplaced") == ticks
    }

    write_run(readings(), trace_at(certain))
    expect report_with("-o certain -b 100") == trusting

    // These are like samples that were saved before offsets could be presumed.
    write_run(readings(), trace_at(unclear))
    earlier = report_with("-o earlier -b 100")
    expect report_with("-o earlier-trusting -b 100 --one-reader") == earlier
    expect earlier.cut_text("\nNote: ").0 == strict.cut_text("\nNote: ").0
  })
}

// It waits twice, the first time with the input open at another offset too.
fn waiting_beside_another_reader() -> Trace {
  measured([
    (1, 0, 2048, :closed),
    (41, 3, 10240, :at(0)),
    (61, 5, 10240, :at(512)),
    (81, 7, 10240, :at(1024)),
    (101, 9, 10240, :presumed(1536)),
    (121, 11, 10240, :presumed(2048)),
    (3121, 11, 10240, :presumed(2048)),
    (3141, 13, 10240, :presumed(2560)),
    (3161, 15, 10240, :at(3072)),
    (3181, 17, 10240, :at(3584)),
    (3201, 19, 10240, :at(4096)),
    (3221, 21, 10240, :at(4608)),
    (3241, 23, 10240, :at(5120)),
    (3261, 25, 10240, :at(5632)),
    (4261, 25, 10240, :at(5632)),
    (4281, 27, 10240, :at(6144)),
    (4301, 29, 10240, :at(6656)),
    (4321, 31, 10240, :at(7168)),
    (4341, 33, 10240, :at(7680)),
    (4361, 35, 10240, :at(8192)),
    (4380, 36, 0, :closed),
  ])
}

test "a wait at a presumed offset is unplaced, and the notes say how long it was" with scenarios {
  with_tool(() => {
    write_run(statuses(), waiting_beside_another_reader())
    expect report_with("-o out -b 512 --by clock") == """
      in.csv: 8.0 KiB, 512 lines
      The program exited with code 0 after 4.38 s.

      Clock time                                                    ms
        measured                                                 4,380  4.38 s
        placed in byte ranges                                    1,240  1.24 s
        unplaced                                                 3,140  3.14 s
          the input wasn't open                                     60  0.06 s
          several readers were moving, or the offset was hidden  3,080  3.08 s

      Clock time for each 128 B of input
          0.26 s ┤                                        ████
                 │                                        ████
                 │                                        ████
                 │                                        ████
                 │                                        ████
                 │                                        ████
                 │                                        ████
               0 ┤▂▂▂▂▁▁▁▁            ▁▁▁▁▂▂▂▂▂▂▂▂▂▂▂▂▂▂▂▂████▂▂▂▂▂▂▂▂▂▂▂▂▂▂▂▂▁▁▁▁
         suspect └────────────────────────────────────11111111────────────────────
      Resident memory
        10.0 MiB ┤████████            ████████████████████████████████████████████
                 │████████            ████████████████████████████████████████████
                 │████████            ████████████████████████████████████████████
               0 ┤████████            ████████████████████████████████████████████
             line 1             128             256             384             512

      Suspects, each widened backward by the 512 B buffer
           lines    bytes        time  share  rate    memory  rise
        1  289-352  4608-5631  1.02 s  23.3%   51x  10.0 MiB

      Fields of 32 records in costly stretches, against 447 elsewhere
                          costly        elsewhere        stretches
        status is "clip"   50.0%  (16)       3.6%  (16)  1 of 1

      Extracts, each with the header
        extract-1.csv  lines 289-352  1.0 KiB

      Note: Most of the time has no place in the input. If the program reads
            everything before it handles any of it, the plot shows only the reading.
      Note: For 3.08 s, several readers were at work or the offset was hidden. A slow
            part may be missing, or blamed on another reader's lines.
      Note: The input was open at several offsets. If each process works only at the
            descriptor that last moved, report again with --one-reader to place 3.08 s
            more.

      """
  })
}

test "--one-reader places a wait at a presumed offset" with scenarios {
  with_tool(() => {
    write_run(statuses(), waiting_beside_another_reader())
    expect report_with("-o out -b 512 --by clock --one-reader --top 1") == """
      in.csv: 8.0 KiB, 512 lines
      The program exited with code 0 after 4.38 s.

      Clock time                    ms
        measured                 4,380  4.38 s
        placed in byte ranges    4,320  4.32 s
        unplaced                    60  0.06 s
          the input wasn't open     60  0.06 s

      Clock time for each 128 B of input
          0.76 s ┤            ████
                 │            ████
                 │            ████
                 │            ████
                 │            ████
                 │            ████                        ▆▆▆▆
                 │            ████                        ████
               0 ┤▁▁▁▁▁▁▁▁▁▁▁▁████▁▁▁▁▁▁▁▁▁▁▁▁▁▁▁▁▁▁▁▁▁▁▁▁████▁▁▁▁▁▁▁▁▁▁▁▁▁▁▁▁▁▁▁▁
         suspect └────────11111111────────────────────────────────────────────────
      Resident memory
        10.0 MiB ┤████████████████████████████████████████████████████████████████
                 │████████████████████████████████████████████████████████████████
                 │████████████████████████████████████████████████████████████████
               0 ┤████████████████████████████████████████████████████████████████
             line 1             128             256             384             512

      Suspects, each widened backward by the 512 B buffer
           lines   bytes        time  share  rate    memory  rise
        1  65-128  1024-2047  3.02 s  68.9%  151x  10.0 MiB
        and 1 more, which a larger --top lists

      Fields of 64 records in costly stretches, against 383 elsewhere
                          costly        elsewhere        stretches
        status is "wind"   25.0%  (16)       0.0%  (0)   1 of 2
        status is "clip"   25.0%  (16)       4.2%  (16)  1 of 2

      Extracts, each with the header
        extract-1.csv  lines 65-128  1.0 KiB

      """
  })
}

// The lower plot of a report.
fn resident_memory(report: Str) -> Text {
  rest = report.cut_text("Resident memory\n").1 else panic("cost was placed")
  rest.cut_text("\n\n").0
}

test "a wait or a rise beside an idle reader is unplaced, and nothing else changes" with scenarios {
  alone = waiting_and_growing()
  var beside = copy alone
  for edit sample in beside.samples {
    if sample.position is :at(offset) and offset is 2048 | 5632 {
      sample.waiting_position = :presumed(offset)
    }
  }

  (measure, unclear) = each(("clock", 3090), ("memory", 20 << 20))
  with_tool(() => {
    write_run(statuses(), alone)
    placed = report_with("-o placed -b 100 --by {measure}")
    by_ticks = report_with("-o busy -b 100")

    write_run(statuses(), beside)
    strict = report_with("-o strict -b 100 --by {measure}")
    expect amount_in(strict, "several readers were moving, or the offset was hidden") == unclear
    expect resident_memory(strict) == resident_memory(by_ticks)
    expect report_with("-o trusting -b 100 --by {measure} --one-reader") == placed
    expect report_with("-o ticks -b 100").cut_text("\nNote: ").0 == by_ticks.cut_text("\nNote: ").0
  })
}
