// These tests run the real main on a simulated machine, to see what it accepts, refuses and saves.
// Those in scenes/ do the same for each part of a report. The scripts in test/ watch real programs.
import server/scenarios {
  CommandResult, main_host, read_file, run_command, set_disk_fault, write_file,
}
import ./fixtures { trace_of }
import ./scenes/inputs { levels, readings, statuses }
import ./scenes/reports { report_with }
import ./scenes/runs { busy, measured, steady_run, write_run, write_slow_run }
import ./trace { Position, Ticks }

pub fn with_tool(scene: fn()) {
  scenarios.run(main, autostart: false, files: [("in.csv", "a\nb\n")], scene)
}

fn refusal(message: Str) -> CommandResult {
  CommandResult { exit_code: 2, stderr: "slowpart: {message}\n" }
}

test "an option with a bad value is refused by name" with scenarios {
  with_tool(() => {
    for option in [
      "--buffer 0", "--buffer lots", "--buffer 99999P", "--interval 0s", "--factor 1", "--top 0",
      "--separator ab",
    ] {
      result = run_command("run in.csv -o out {option} -- importer")
      expect result.exit_code == 2
      expect result.stderr.contains("{option.cut(' ').0}")
    }
  })
}

test "a measure that isn't one of the three is refused, and they're listed" with scenarios {
  command = each("run in.csv -- echo started", "attach in.csv 7", "report in.csv samples.json")
  with_tool(() => {
    result = run_command("-o out --by disk {command}")
    expect (result.exit_code, result.stdout) == (2, "")
    expect ["cpu", "clock", "memory"].all(word => result.stderr.contains(word))
    main_host().edit_disk(disk => { expect not disk.is_folder("out") })
  })
}

test "nothing is started for an input that's missing, or a folder that's in use" with scenarios {
  with_tool(() => {
    expect run_command("run x.csv -o out -- importer")
      == refusal(`"./x.csv": no such file or folder`)
    expect run_command("run in.csv -o . -- importer")
      == refusal(`"." isn't empty, so choose another folder for --out`)
  })
}

test "a run starts nothing in a folder with an earlier report, and leaves that as it was"
    with scenarios {
  with_tool(() => {
    write_file("out/report.txt", "An earlier report.\n")
    expect run_command("run in.csv -o out -- echo started")
      == refusal(`"out" isn't empty, so choose another folder for --out`)
    expect read_file("out/report.txt") == "An earlier report.\n"
  })
}

// Checks that each command refuses this input with just that one of the three words, and makes
// nothing.
fn check_refused(contents: [u8], word: Str) {
  with_tool(() => {
    write_run(contents, trace_of([(0, 0), (50, contents.size)]))
    for command in [
      "run in.csv -o out -- echo started",
      "attach in.csv 7 -o out",
      "report in.csv samples.json -o out -b 8 --no-quotes --no-header",
    ] {
      result = run_command(command)
      expect (result.exit_code, result.stdout) == (2, "")
      expect result.stderr.contains("convert")
      for other in ["UTF-16", "compressed", "CR"] {
        expect result.stderr.contains(other) == (other == word)
      }
    }

    main_host().edit_disk(disk => { expect not disk.is_folder("out") })
  })
}

test "an input in UTF-16, a compressed one and one with CR alone are refused" with scenarios {
  match each(0..4) {
    0 => check_refused([0xff, 0xfe, 'a', 0, '\n', 0, 'b', 0, '\n', 0], "UTF-16")
    1 => check_refused("PK\u{3}\u{4}\u{14}\0\0\0\u{8}\0readings.csv\nxx\n", "compressed")
    2 => check_refused("BZh91AY&SYab\ncd\nef\ngh\n", "compressed")
    else => check_refused("time,level\r06:00,41.5\r06:01,77.0\r", "CR")
  }
}

test "an input is accepted with letters like a compressed file's mark, or CRs beside LFs"
    with scenarios {
  contents = "PK,BZh,note\r\r\n" + "b,y,one\rtwo\r\r\n".repeat(255)
  with_tool(() => {
    stalls = [busy(at: 1792, ticks: 49)]
    write_run(contents, steady_run(3584, buffer: 448, stalls, ticks_per_buffer: 2))
    report = report_with("-o out -b 448")
    expect report.starts_with("in.csv: 3.5 KiB, 256 lines\n")
    expect report.contains("1  65-128  896-1791  0.51 s  78.5%   26x")
    expect read_file("out/extract-1.csv") == contents[..14] + contents[896..1792]
  })
}

test "samples are refused for other contents, or if they're damaged" with scenarios {
  with_tool(() => {
    write_run("a\nb\n", trace_of([(1, 0), (4, 4)]))
    saved = read_file("samples.json") else panic("it was just written")
    write_file("in.csv", "a\nc\n")
    expect run_command("report in.csv samples.json -o out")
      == refusal(`"samples.json" was measured on other contents than those of in.csv`)

    write_file("in.csv", "a\nb\n")
    for damaged in ["", saved[..40], saved.replace(`"ticks":1`, `"ticks":5`)] {
      write_file("samples.json", damaged)
      result = run_command("report in.csv samples.json -o out")
      expect result.exit_code == 2
      expect result.stderr.contains("isn't a file of samples")
    }
  })
}

test "samples are refused if one digit of the input has changed" with scenarios {
  input = levels(16, _ => false)
  with_tool(() => {
    write_run(input, steady_run(256, buffer: 128))
    write_file("in.csv", input[..74] + "6" + input[75..])
    expect run_command("report in.csv samples.json -o out")
      == refusal(`"samples.json" was measured on other contents than those of in.csv`)
  })
}

test "samples are refused if their clock goes backward, but not if it stands still" with scenarios {
  var trace = trace_of([(1, 0), (2, 2), (3, 4), (4, 4)])
  late = each(1..4)
  with_tool(() => {
    trace.samples[late].elapsed_ms = trace.samples[late - 1].elapsed_ms - 1
    write_run("a\nb\n", trace)
    expect run_command("report in.csv samples.json -o out {each("", "--by clock", "--by memory")}")
      == refusal(`"samples.json" isn't a file of samples: its clock goes backward`)
    main_host().edit_disk(disk => { expect not disk.is_folder("out") })

    trace.samples[late].elapsed_ms += 1
    write_run("a\nb\n", trace)
    expect run_command("report in.csv samples.json -o out").exit_code == 0
  })
}

test "a cost that's too great to count is refused, but only under its own measure" with scenarios {
  (measure, most, swings) = each(("clock", 9_223_372_036_854, 0), ("memory", 0, 127))
  excess = each(0, 1)
  var steps: List<(Size, Ticks, Size, Position)> = [(0, 0, 0, :at(512))]
  for _ in 0..swings + excess {
    steps.extend([(most + excess, 0, 1 << 46, :at(512)), (most + excess, 0, 0, :at(512))])
  }

  steps.push((most + excess, 0, 0, :at(512)))
  with_tool(() => {
    write_run(statuses(), measured(steps))
    for chosen in Measure.all {
      result = run_command("report in.csv samples.json -o {chosen.name} --by {chosen.name} -b 1")
      is_refused = excess > 0 and chosen.name == measure
      expect result.exit_code == if is_refused { 2 } else { 0 }
      expect result.stderr.contains("too great to count") == is_refused
    }
  })
}

test "any samples that can be loaded give a report" (
  steps: List<(Ticks, u16)>,
  buffer: BufferSize,
  extract_size: BufferSize,
) with scenarios {
  with_tool(() => {
    write_run(
      readings(),
      trace_of(steps.sorted().map(((ticks, offset)) => (Int(ticks), Size(offset)))),
    )
    options = "-b {buffer} --extract-size {extract_size}"
    expect run_command("report in.csv samples.json -o out {options}").exit_code == 0
  })
}

test "samples with the most ticks that there can be give a report" with scenarios {
  with_tool(() => {
    write_run(readings(), trace_of([(0, 500), (900_000_000_000, 500)]))
    expect run_command("report in.csv samples.json -o out -b 1").exit_code == 0
  })
}

test "a report is printed and saved, and never replaced" with scenarios {
  with_tool(() => {
    write_run("a\nb\n", trace_of([(1, 0), (4, 4)]))
    first = run_command("report in.csv samples.json -o out")
    expect first.exit_code == 0
    expect read_file("out/report.txt") == first.stdout
    expect run_command("report in.csv samples.json -o out -b 1").exit_code == 2
    expect read_file("out/report.txt") == first.stdout
  })
}

test "a full disk is reported" with scenarios {
  with_tool(() => {
    write_run("a\nb\n", trace_of([(1, 0), (4, 4)]))
    set_disk_fault(:full)
    result = run_command("report in.csv samples.json -o out")
    expect result.exit_code == 2
    expect result.stdout == ""
  })
}

test "if the disk fails, each file is whole or absent, and a report means that all are there"
    with scenarios {
  with_tool(() => {
    write_slow_run()
    options = each("-b 100", "-b 100 --combine")
    _ = report_with("-o good {options}")
    set_disk_fault(:error_after(each(0..40)), optional: true)
    result = run_command("report in.csv samples.json -o out {options}")
    has_report = read_file("out/report.txt") is not none
    expect result.exit_code == 2 or (result.exit_code == 0 and has_report)
    for name in ["extract-1.csv", "extract-2.csv", "extract-all.csv", "plot.svg", "report.txt"] {
      saved = read_file("out/{name}")
      expect saved == read_file("good/{name}") or (saved is none and not has_report)
    }
  })
}
