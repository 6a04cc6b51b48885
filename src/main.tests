// These tests run the real main on a simulated machine. The scripts in test/ watch real programs.
import codec
import json
import xxh
import server/scenarios { CommandResult, read_file, run_command, set_disk_fault, write_file }
import ./trace { Fingerprint, Sample }

fn with_tool(scene: fn()) {
  scenarios.run(main, autostart: false, files: [("in.csv", "a\nb\n")], scene)
}

fn refusal(message: Str) -> CommandResult {
  CommandResult { exit_code: 2, stderr: "slowpart: {message}\n" }
}

// Writes in.csv, and the samples of a program that read it to each of these offsets by that tick.
fn write_run(contents: [u8], steps: [(Int, Size)]) {
  samples = steps.map(((ticks, offset)) => {
    Sample { elapsed_ms: ticks * 10, ticks, position: :at(offset), memory: 1 << 20 }
  })

  input = Fingerprint { size: contents.size, xxh64: codec.hex(xxh.xxh64(contents).be_bytes()) }
  trace = Trace { was_attached: false, ending: :exited(0), samples }
  write_file("in.csv", contents)
  write_file("samples.json", json.encode(Recording { input, trace }))
}

test "nothing is started for an input that's missing, or a folder that's in use" with scenarios {
  with_tool(() => {
    expect run_command("run x.csv -o out -- importer")
      == refusal(`"./x.csv": no such file or folder`)
    expect run_command("run in.csv -o . -- importer")
      == refusal(`"." isn't empty, so choose another folder for --out`)
  })
}

test "sizes and intervals are checked" with scenarios {
  with_tool(() => {
    for option in ["--buffer 0", "--buffer lots", "--buffer 99999P", "--interval 0s"] {
      result = run_command("run in.csv -o out {option} -- importer")
      expect result.exit_code == 2
      expect result.stderr.contains("{option.cut(' ').0}")
    }
  })
}

test "a report is printed and saved, and never replaced" with scenarios {
  with_tool(() => {
    write_run("a\nb\n", [(1, 0), (4, 4)])
    first = run_command("report in.csv samples.json -o out")
    expect first.exit_code == 0
    expect read_file("out/report.txt") == first.stdout
    expect run_command("report in.csv samples.json -o out -b 1").exit_code == 2
    expect read_file("out/report.txt") == first.stdout
  })
}

test "samples are refused for other contents, or if they're damaged" with scenarios {
  with_tool(() => {
    write_run("a\nb\n", [(1, 0), (4, 4)])
    saved = read_file("samples.json") else panic("it was just written")
    write_file("in.csv", "a\nc\n")
    expect run_command("report in.csv samples.json -o out")
      == refusal(`"samples.json" was measured on other contents than those of in.csv`)

    write_file("in.csv", "a\nb\n")
    for damaged in ["", saved[..40], saved.replace(`"ticks":1`, `"ticks":5`)] {
      write_file("samples.json", damaged)
      result = run_command("report in.csv samples.json -o out")
      expect result.exit_code == 2
      expect result.stderr.contains("isn't a file of samples")
    }
  })
}

test "a full disk is reported" with scenarios {
  with_tool(() => {
    write_run("a\nb\n", [(1, 0), (4, 4)])
    set_disk_fault(:full)
    result = run_command("report in.csv samples.json -o out")
    expect result.exit_code == 2
    expect result.stdout == ""
  })
}
