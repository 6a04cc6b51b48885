// These tests run the real main on a simulated machine. The scripts in test/ watch real programs.
import server/scenarios {
  CommandResult, main_host, read_file, run_command, set_disk_fault, write_file,
}
import ./fixtures { trace_of }
import ./scenes/inputs { readings, statuses }
import ./scenes/reports { amount_in, report_with }
import ./scenes/runs { busy, measured, steady_run, waiting_and_growing, write_run, write_slow_run }
import ./trace { Position, Sample, Ticks }

pub fn with_tool(scene: fn()) {
  scenarios.run(main, autostart: false, files: [("in.csv", "a\nb\n")], scene)
}

fn refusal(message: Str) -> CommandResult {
  CommandResult { exit_code: 2, stderr: "slowpart: {message}\n" }
}

test "nothing is started for an input that's missing, or a folder that's in use" with scenarios {
  with_tool(() => {
    expect run_command("run x.csv -o out -- importer")
      == refusal(`"./x.csv": no such file or folder`)
    expect run_command("run in.csv -o . -- importer")
      == refusal(`"." isn't empty, so choose another folder for --out`)
  })
}

// Checks that each command refuses this input with just that one of the three words, and makes
// nothing.
fn check_refused(contents: [u8], word: Str) {
  with_tool(() => {
    write_run(contents, trace_of([(0, 0), (50, contents.size)]))
    for command in [
      "run in.csv -o out -- echo started",
      "attach in.csv 7 -o out",
      "report in.csv samples.json -o out -b 8 --no-quotes --no-header",
    ] {
      result = run_command(command)
      expect (result.exit_code, result.stdout) == (2, "")
      expect result.stderr.contains("convert")
      for other in ["UTF-16", "compressed", "CR"] {
        expect result.stderr.contains(other) == (other == word)
      }
    }

    main_host().edit_disk(disk => { expect not disk.is_folder("out") })
  })
}

test "an input in UTF-16, a compressed one and one with CR alone are refused" with scenarios {
  match each(0..4) {
    0 => check_refused([0xff, 0xfe, 'a', 0, '\n', 0, 'b', 0, '\n', 0], "UTF-16")
    1 => check_refused("PK\u{3}\u{4}\u{14}\0\0\0\u{8}\0readings.csv\nxx\n", "compressed")
    2 => check_refused("BZh91AY&SYab\ncd\nef\ngh\n", "compressed")
    else => check_refused("time,level\r06:00,41.5\r06:01,77.0\r", "CR")
  }
}

test "an input is accepted with letters like a compressed file's mark, or CRs beside LFs"
    with scenarios {
  contents = "PK,BZh,note\r\r\n" + "b,y,one\rtwo\r\r\n".repeat(255)
  with_tool(() => {
    stalls = [busy(at: 1792, ticks: 49)]
    write_run(contents, steady_run(3584, buffer: 448, stalls, ticks_per_buffer: 2))
    report = report_with("-o out -b 448")
    expect report.starts_with("in.csv: 3.5 KiB, 256 lines\n")
    expect report.contains("1  65-128  896-1791  0.51 s  78.5%   26x")
    expect read_file("out/extract-1.csv") == contents[..14] + contents[896..1792]
  })
}

test "an option with a bad value is refused by name" with scenarios {
  with_tool(() => {
    for option in [
      "--buffer 0", "--buffer lots", "--buffer 99999P", "--interval 0s", "--factor 1", "--top 0",
      "--separator ab",
    ] {
      result = run_command("run in.csv -o out {option} -- importer")
      expect result.exit_code == 2
      expect result.stderr.contains("{option.cut(' ').0}")
    }
  })
}

test "a report is printed and saved, and never replaced" with scenarios {
  with_tool(() => {
    write_run("a\nb\n", trace_of([(1, 0), (4, 4)]))
    first = run_command("report in.csv samples.json -o out")
    expect first.exit_code == 0
    expect read_file("out/report.txt") == first.stdout
    expect run_command("report in.csv samples.json -o out -b 1").exit_code == 2
    expect read_file("out/report.txt") == first.stdout
  })
}

test "samples are refused for other contents, or if they're damaged" with scenarios {
  with_tool(() => {
    write_run("a\nb\n", trace_of([(1, 0), (4, 4)]))
    saved = read_file("samples.json") else panic("it was just written")
    write_file("in.csv", "a\nc\n")
    expect run_command("report in.csv samples.json -o out")
      == refusal(`"samples.json" was measured on other contents than those of in.csv`)

    write_file("in.csv", "a\nb\n")
    for damaged in ["", saved[..40], saved.replace(`"ticks":1`, `"ticks":5`)] {
      write_file("samples.json", damaged)
      result = run_command("report in.csv samples.json -o out")
      expect result.exit_code == 2
      expect result.stderr.contains("isn't a file of samples")
    }
  })
}

test "samples are refused if their clock goes backward, but not if it stands still" with scenarios {
  var trace = trace_of([(1, 0), (2, 2), (3, 4), (4, 4)])
  late = each(1..4)
  with_tool(() => {
    trace.samples[late].elapsed_ms = trace.samples[late - 1].elapsed_ms - 1
    write_run("a\nb\n", trace)
    expect run_command("report in.csv samples.json -o out {each("", "--by clock", "--by memory")}")
      == refusal(`"samples.json" isn't a file of samples: its clock goes backward`)
    main_host().edit_disk(disk => { expect not disk.is_folder("out") })

    trace.samples[late].elapsed_ms += 1
    write_run("a\nb\n", trace)
    expect run_command("report in.csv samples.json -o out").exit_code == 0
  })
}

test "a full disk is reported" with scenarios {
  with_tool(() => {
    write_run("a\nb\n", trace_of([(1, 0), (4, 4)]))
    set_disk_fault(:full)
    result = run_command("report in.csv samples.json -o out")
    expect result.exit_code == 2
    expect result.stdout == ""
  })
}

test "if the disk fails, each file is whole or absent, and a report means that all are there"
    with scenarios {
  with_tool(() => {
    write_slow_run()
    options = each("-b 100", "-b 100 --combine")
    _ = report_with("-o good {options}")
    set_disk_fault(:error_after(each(0..40)), optional: true)
    result = run_command("report in.csv samples.json -o out {options}")
    has_report = read_file("out/report.txt") is not none
    expect result.exit_code == 2 or (result.exit_code == 0 and has_report)
    for name in ["extract-1.csv", "extract-2.csv", "extract-all.csv", "plot.svg", "report.txt"] {
      saved = read_file("out/{name}")
      expect saved == read_file("good/{name}") or (saved is none and not has_report)
    }
  })
}

test "any samples that can be loaded give a report" (
  steps: List<(Ticks, u16)>,
  buffer: BufferSize,
  extract_size: BufferSize,
) with scenarios {
  with_tool(() => {
    write_run(
      readings(),
      trace_of(steps.sorted().map(((ticks, offset)) => (Int(ticks), Size(offset)))),
    )
    options = "-b {buffer} --extract-size {extract_size}"
    expect run_command("report in.csv samples.json -o out {options}").exit_code == 0
  })
}

test "samples with the most ticks that there can be give a report" with scenarios {
  with_tool(() => {
    write_run(readings(), trace_of([(0, 500), (900_000_000_000, 500)]))
    expect run_command("report in.csv samples.json -o out -b 1").exit_code == 0
  })
}

test "a measure that isn't one of the three is refused, and they're listed" with scenarios {
  command = each("run in.csv -- echo started", "attach in.csv 7", "report in.csv samples.json")
  with_tool(() => {
    result = run_command("-o out --by disk {command}")
    expect (result.exit_code, result.stdout) == (2, "")
    expect ["cpu", "clock", "memory"].all(word => result.stderr.contains(word))
    main_host().edit_disk(disk => { expect not disk.is_folder("out") })
  })
}

test "by the clock, a wait is a suspect, and so is work" with scenarios {
  with_tool(() => {
    write_run(statuses(), waiting_and_growing())
    expect report_with("-o out -b 512 --by clock") == """
      in.csv: 8.0 KiB, 512 lines
      The program exited with code 0 after 3.91 s.

      Clock time                    ms
        measured                 3,910  3.91 s
        placed in byte ranges    3,850  3.85 s
        unplaced                    60  0.06 s
          the input wasn't open     60  0.06 s

      Clock time for each 128 B of input
          0.76 s ┤            ████
                 │            ████
                 │            ████
                 │            ████
                 │            ████
                 │            ████
                 │            ████            ▄▄▄▄
               0 ┤▁▁▁▁▁▁▁▁▁▁▁▁████▁▁▁▁▁▁▁▁▁▁▁▁████▁▁▁▁▁▁▁▁▁▁▁▁▁▁▁▁▁▁▁▁▁▁▁▁▁▁▁▁▁▁▁▁
         suspect └────────11111111────────22222222────────────────────────────────
      Resident memory
        35.5 MiB ┤                                        ████
                 │                                        ████▃▃▃▃▃▃▃▃▃▃▃▃████████
                 │▂▂▂▂▆▆▆▆▆▆▆▆▆▆▆▆▆▆▆▆▆▆▆▆▆▆▆▆▆▆▆▆▆▆▆▆▆▆▆▆████████████████████████
               0 ┤████████████████████████████████████████████████████████████████
             line 1             128             256             384             512

      Suspects, each widened backward by the 512 B buffer
           lines    bytes        time  share  rate    memory  rise
        1  65-128   1024-2047  3.02 s  77.2%  151x  15.5 MiB
        2  193-256  3072-4095  0.52 s  13.3%   26x  15.5 MiB

      Fields of 64 records in costly stretches, against 383 elsewhere
                          costly        elsewhere       stretches
        status is "wind"   25.0%  (16)       0.0%  (0)  1 of 2
        status is "gust"   25.0%  (16)       0.0%  (0)  1 of 2

      Extracts, each with the header
        extract-1.csv  lines 65-128   1.0 KiB
        extract-2.csv  lines 193-256  1.0 KiB

      """

    expect read_file("out/extract-1.csv") == statuses()[..16] + statuses()[1024..2048]
  })
}

test "by memory, a rise is a suspect, even one that follows a fall" with scenarios {
  with_tool(() => {
    write_run(statuses(), waiting_and_growing())
    expect report_with("-o out -b 512 --by memory") == """
      in.csv: 8.0 KiB, 512 lines
      The program exited with code 0 after 3.91 s.

      Memory growth                   bytes
        measured                 41,418,752  39.5 MiB
        placed in byte ranges    33,030,144  31.5 MiB
        unplaced                  8,388,608   8.0 MiB
          the input wasn't open   8,388,608   8.0 MiB

      Memory growth for each 128 B of input
         5.0 MiB ┤                                        ████
                 │                                        ████
                 │                                        ████
                 │                                        ████
                 │                                        ████
                 │    ▂▂▂▂                                ████            ▄▄▄▄
                 │    ████                                ████            ████
               0 ┤    ████                                ████            ████
         suspect └────────────────────────────────────11111111────────22222222────
      Resident memory
        35.5 MiB ┤                                        ████
                 │                                        ████▃▃▃▃▃▃▃▃▃▃▃▃████████
                 │▂▂▂▂▆▆▆▆▆▆▆▆▆▆▆▆▆▆▆▆▆▆▆▆▆▆▆▆▆▆▆▆▆▆▆▆▆▆▆▆████████████████████████
               0 ┤████████████████████████████████████████████████████████████████
             line 1             128             256             384             512

      Suspects, each widened backward by the 512 B buffer
           lines    bytes        growth  share  rate    memory       rise
        1  289-352  4608-5631  20.0 MiB  50.6%   64x  35.5 MiB  +20.0 MiB
        2  417-480  6656-7679   6.0 MiB  15.2%   19x  26.5 MiB   +6.0 MiB

      Fields of 64 records in costly stretches, against 383 elsewhere
                          costly        elsewhere       stretches
        status is "clip"   50.0%  (32)       0.0%  (0)  2 of 2

      Extracts, each with the header
        extract-1.csv  lines 289-352  1.0 KiB
        extract-2.csv  lines 417-480  1.0 KiB

      """
  })
}

test "the picture and the costliest part of an extract follow the measure" with scenarios {
  (measure, title, peak, lines) = each(
    ("clock", "Clock time", "0.38 s", "97-128"),
    ("memory", "Memory growth", "2.5 MiB", "321-352"),
  )

  with_tool(() => {
    write_run(statuses(), waiting_and_growing())
    report = report_with("-o out -b 512 --by {measure} --extract-size 512")
    expect report.contains("extract-1.csv  lines {lines} ")
    picture = read_file("out/plot.svg") else panic("cost was placed")
    expect picture.contains(">{title} for each 64 B of in.csv<") and picture.contains(">{peak}<")
    expect picture.contains(">Resident memory<") and picture.contains(">35.5 MiB<")
  })
}

test "steady growth has no suspect, whatever was held at first" with scenarios {
  trace = measured([
    (1, 0, 102400, :closed),
    (41, 3, 102400, :at(0)),
    (61, 5, 106496, :at(512)),
    (81, 7, 110592, :at(1024)),
    (101, 9, 114688, :at(1536)),
    (121, 11, 118784, :at(2048)),
    (3121, 11, 118784, :at(2048)),
    (3141, 13, 122880, :at(2560)),
    (3161, 15, 126976, :at(3072)),
    (3181, 17, 131072, :at(3584)),
    (3201, 19, 135168, :at(4096)),
    (3221, 21, 139264, :at(4608)),
    (3241, 23, 143360, :at(5120)),
    (3261, 25, 147456, :at(5632)),
    (3281, 27, 151552, :at(6144)),
    (3301, 29, 155648, :at(6656)),
    (3321, 31, 159744, :at(7168)),
    (3341, 33, 163840, :at(7680)),
    (3361, 35, 167936, :at(8192)),
    (3380, 36, 0, :closed),
  ])

  with_tool(() => {
    write_run(statuses(), trace)
    expect report_with("-o out -b 512 --by memory") == """
      in.csv: 8.0 KiB, 512 lines
      The program exited with code 0 after 3.38 s.

      Memory growth                 bytes
        measured               67,108,864  64.0 MiB
        placed in byte ranges  67,108,864  64.0 MiB
        unplaced                        0       0 B

      Memory growth for each 128 B of input
         1.5 MiB ┤████
                 │████
                 │████▃▃▃▃▃▃▃▃▃▃▃▃▃▃▃▃▃▃▃▃▃▃▃▃▃▃▃▃▃▃▃▃▃▃▃▃▃▃▃▃▃▃▃▃▃▃▃▃▃▃▃▃▃▃▃▃
                 │████████████████████████████████████████████████████████████
                 │████████████████████████████████████████████████████████████
                 │████████████████████████████████████████████████████████████▆▆▆▆
                 │████████████████████████████████████████████████████████████████
               0 ┤████████████████████████████████████████████████████████████████
         suspect └────────────────────────────────────────────────────────────────
      Resident memory
       164.0 MiB ┤                ▁▁▁▁▁▁▁▁▂▂▂▂▃▃▃▃▄▄▄▄▅▅▅▅▅▅▅▅▆▆▆▆▇▇▇▇████████████
                 │▆▆▆▆▆▆▆▆▇▇▇▇████████████████████████████████████████████████████
                 │████████████████████████████████████████████████████████████████
               0 ┤████████████████████████████████████████████████████████████████
             line 1             128             256             384             512

      No stretch was measured to cost over 3 times the typical rate.

      """
  })
}

test "a cost that's too great to count is refused, but only under its own measure" with scenarios {
  (measure, most, swings) = each(("clock", 9_223_372_036_854, 0), ("memory", 0, 127))
  excess = each(0, 1)
  var steps: List<(Size, Ticks, Size, Position)> = [(0, 0, 0, :at(512))]
  for _ in 0..swings + excess {
    steps.extend([(most + excess, 0, 1 << 46, :at(512)), (most + excess, 0, 0, :at(512))])
  }

  steps.push((most + excess, 0, 0, :at(512)))
  with_tool(() => {
    write_run(statuses(), measured(steps))
    for chosen in Measure.all {
      result = run_command("report in.csv samples.json -o {chosen.name} --by {chosen.name} -b 1")
      is_refused = excess > 0 and chosen.name == measure
      expect result.exit_code == if is_refused { 2 } else { 0 }
      expect result.stderr.contains("too great to count") == is_refused
    }
  })
}

data Gain { ms: u32, ticks: u8, memory: u32, position: Position, waiting_position: Position? }

test "under every measure, the accounts have all that was measured, once" (gains: List<Gain>)
    with scenarios {
  var trace = trace_of([]), elapsed_ms = 0, ticks = 0, growth = 0
  for gain in gains {
    elapsed_ms += Int(gain.ms)
    ticks += Int(gain.ticks)
    memory = Size(gain.memory)
    if trace.samples.last() is some(last) and memory > last.memory {
      growth += memory - last.memory
    }

    trace.samples.push(Sample {
      elapsed_ms,
      ticks,
      position: gain.position,
      memory,
      waiting_position: gain.waiting_position,
    })
  }

  with_tool(() => {
    write_run(statuses(), trace)
    for (measure, total) in [("cpu", ticks), ("clock", elapsed_ms), ("memory", growth)] {
      report = report_with("-o {measure} -b 100 --by {measure}")
      expect amount_in(report, "measured") == total
      expect amount_in(report, "placed in byte ranges") + amount_in(report, "unplaced") == total
    }
  })
}
