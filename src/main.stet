// slowpart: finds the records of an input file that are expensive for a program to handle.
import cli
import file_details
import io
import settings
import system
import ./ledger { Ledger }
import ./range { BufferSize }
import ./report
import ./watch

// Plots a program's processor and memory use against its position in a file, and finds the slow
// part.
data Options {
  command: Command,
  buffer: ByteCount = ByteCount { bytes: 64 << 10 },  // how far the program reads ahead
}

type Command =
  // start a program and watch it (put -- before it)
  | run(input: cli.File, program: cli.Setting, arguments: List<Text>, Run)

data Run {
  interval: Interval = 20ms,  // the time between samples
  stdin: Bool,                // give the program INPUT as its standard input
}

type Interval = Duration where it >= 1ms, "has to be at least 1ms"

data ByteCount { bytes: BufferSize }

ByteCount is Shown, FromText {
  misfit = "has to be a size of at least one byte, such as 4096, 64K or 1M"

  fn text(self) -> Text {
    if @bytes % 1024 == 0 { "{@bytes / 1024}K" } else { "{@bytes}" }
  }

  fn read(text: Str) -> ByteCount? {
    ByteCount { bytes: try BufferSize.of(try settings.SizeBase.binary.parse_size(text)) }
  }
}

Options is cli.Cli { command as "COMMAND", buffer as "-b --buffer SIZE" }
Run is cli.Cli

fn run(options: Options) -> u8 {
  :run(input, program, arguments, how) = options.command
  stat = file_details.open_regular_file(input.path()).stat()
  stdin: Path? = if how.stdin { input.path() } else { none }
  trace = watch.run(program.setting(), arguments, stdin, watch.Settings {
    input: stat,
    interval: how.interval,
  })

  io.write_stdout(report.accounts(trace, Ledger.of(trace.samples, options.buffer.bytes, stat.size)))
  if trace.ending.is_success() { 0 } else { 1 }
}

fn main() -> u8 {
  options = cli.read<Options>("slowpart") catch e { return cli.report(e) }
  run(options) catch e { io.report(2, "slowpart: {e}") }
}
