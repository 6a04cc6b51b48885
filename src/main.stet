// slowpart: finds the records of an input file that are expensive for a program to handle.
import cli
import error
import exec
import io
import json
import settings
import system
import ./analysis { Analysis }
import ./combined
import ./extracts
import ./input { Input }
import ./measure { Measure }
import ./output { Output }
import ./range { BufferSize }
import ./records { Format }
import ./report
import ./suspects { Factor }
import ./svg
import ./trace { Recording, Trace }
import ./watch

// Nothing is ever replaced or removed, as `save_new` fails if its name is taken.
claim never uses files except [files.read, io.make_folders, io.save_new, exec.start]

// Nothing is saved until the input has been seen to be unchanged since its bytes were last read.
claim before Output.save(_, _, _) {
  after Input.read(_, _) returned _ { Input.check_unchanged returned _ }
}

// An input that's refused starts nothing and writes nothing.
claim before exec.start(_, _) { Input.open returned _ }
claim before io.make_folders(_, _) { Input.open returned _ }
claim before io.save_new(_, _, _) { Input.open returned _ }

// Plots a program's processor and memory use against its position in a file, and finds the slow
// part.
data Options {
  command: Command,
  out: cli.File,  // a new or empty folder for the results
  measure: Measure = :cpu,  // what counts as cost
  buffer: ByteCount = ByteCount { bytes: 64 << 10 },  // how far the program reads ahead
  one_reader: Bool,  // each process works only at the descriptor that last moved
  factor: Factor = 3.0,  // how many times the typical rate counts as costly
  top: Top = 10,  // how many suspects to list
  extract_size: ByteCount?,  // about how large an extract may be (1M by default, or two buffers)
  combine: Bool,  // also save one extract that has the records of all the others
  separator: Separator?,  // what's between fields, or "tab" (guessed by default)
  no_header: Bool,  // the first line is a record like any other
  no_quotes: Bool,  // each line is a record, whatever quotes it has
}

type Command =
  // start a program and watch it (put -- before it)
  | run(input: cli.File, program: cli.Setting, arguments: List<Text>, Run)
  // watch a program that's already running
  | attach(input: cli.File, pid: Pid, Attach)
  | report(input: cli.File, samples: cli.File)  // report again on an earlier run's samples.json

data Run {
  interval: Interval = 20ms,  // the time between samples
  stdin: Bool,                // give the program INPUT as its standard input
}

data Attach {
  interval: Interval = 20ms,  // the time between samples
}

type Pid = Int where it >= 1
type Interval = Duration where it >= 1ms, "has to be at least 1ms"

type Top = Int where it >= 1

type Separator = Text
  where it == "tab" or (it.size == 1 and not "\"\r\n".contains(it)),
    "has to be \"tab\" or one ASCII character that isn't a quote or a line break"

data ByteCount { bytes: BufferSize }

ByteCount is Shown, FromText {
  misfit = "has to be a size of at least one byte, such as 4096, 64K or 1M"

  fn text(self) -> Text {
    if @bytes % 1024 == 0 { "{@bytes / 1024}K" } else { "{@bytes}" }
  }

  fn read(text: Str) -> ByteCount? {
    ByteCount { bytes: try BufferSize.of(try settings.SizeBase.binary.parse_size(text)) }
  }
}

Options is cli.Cli {
  command as "COMMAND",
  out as "-o --out FOLDER",
  measure as "--by MEASURE",
  buffer as "-b --buffer SIZE",
  extract_size as "--extract-size SIZE",
  separator as "--separator CHAR"
}

Run is cli.Cli
Attach is cli.Cli

// Saves the samples first, so that a slow run isn't wasted if a later step fails.
fn keep(trace: Trace, input: Input, output: Output) {
  // Loading them gives back the very samples that the run itself reports on.
  claim before Output.save(_, _, saved) {
    any recording: Recording { json.spells(saved, recording) and recording.trace == trace }
  }

  claim before Output.save(_, _, _) { Input.check_unchanged returned _ and Input.read never called }

  output.save("samples.json", json.encode(Recording { input: input.fingerprint(), trace }))
}

fn load(path: Path, input: Input, measure: Measure) -> Trace {
  recording = json.decode_saved<Recording>(io.read(path)) catch json.Error(e) {
    fail error.other("{path} isn't a file of samples: {e}")
  }

  if recording.trace.clock_goes_backward() {
    fail error.other("{path} isn't a file of samples: its clock goes backward")
  }

  if not measure.can_count(recording.trace.samples) {
    fail error.other("{path} isn't a file of samples: its {measure.noun} is too great to count")
  }

  if recording.input != input.fingerprint() {
    fail error.other("{path} was measured on other contents than those of {input.name()}")
  }

  recording.trace
}

fn analysis_settings(options: Options, input: Input) -> analysis.Settings {
  separator = match options.separator {
    none => input.guess_separator()
    some("tab") => '\t'
    some(character) => character[0]
  }

  analysis.Settings {
    measure: options.measure,
    format: Format {
      separator,
      has_quotes: not options.no_quotes,
      has_header: not options.no_header,
    },
    buffer: options.buffer.bytes,
    factor: options.factor,
    top: options.top,
    // One slow record could be anywhere in a buffer, so a smaller extract might miss it.
    extract_size: options.extract_size?.bytes else max(1 << 20, 2 * options.buffer.bytes),
  }
}

fn publish(trace: Trace, input: Input, output: Output, options: Options) {
  claim never uses files except [files.read, Output.save]
  claim before Analysis.of(analyzed, _, settings) {
    analyzed == (if options.one_reader { trace.with_one_reader() } else { trace })
      and settings.measure == options.measure
      and settings.buffer == options.buffer.bytes
      and settings.top == options.top
      and identical(settings.factor, options.factor)
      and (if options.extract_size is some(size) {
        settings.extract_size == size.bytes
      } else {
        settings.extract_size >= 1 << 20 and settings.extract_size >= 2 * options.buffer.bytes
      })
      and (if options.separator is some(given) {
        settings.format.separator == if given == "tab" { '\t' } else { given[0] }
      })
      and settings.format.has_header == not options.no_header
      and settings.format.has_quotes == not options.no_quotes
  }

  // The first files that are saved are the extracts, one for each listing and in their order.
  claim before Output.save(_, name, bytes) {
    last Analysis.of(_, _, _) returned found
      and if found.listings.get(Output.save.calls.size) is some(listing) {
        name == extracts.file_name(Output.save.calls.size + 1, input.name())
          and every source: List<u8> {
            if input.holds(source) {
              extracts.is_extract(
                bytes, source, found.settings.format, found.index.header, listing.extract,
              )
            }
          }
      }
  }

  // The combined extract is next, if it's asked for and there's a suspect.
  claim before Output.save(_, name, bytes) {
    last Analysis.of(_, _, _) returned found
      and if options.combine and Output.save.calls.size == found.listings.size > 0 {
        name == extracts.combined_file_name(input.name()) and every source: List<u8> {
          if input.holds(source) { combined.is_combined(bytes, source, found) }
        }
      }
  }

  claim before report.text(_, _, listed) {
    last Analysis.of(_, _, _) returned found
      and (listed is not none) == (options.combine and found.listings.size > 0)
      and if listed is some(bytes) {
        Output.save.calls.size > found.listings.size
          and last combined.contents(_, _) returned made
          and made == bytes
      }
  }

  // Then the report is of that same analysis, which is true of the input.
  claim before report.text(_, reported, _) {
    last Analysis.of(_, _, _) returned found
      and identical(reported, found)
      and Output.save.calls.size >= found.listings.size
      and every source: List<u8> {
        if input.holds(source) { found.describes(source) }
      }
  }

  claim if succeeds {
    last report.text(_, _, _) returned text
      and (last Output.save(_, _, saved) returned _ and saved == text.bytes)
      and last io.write_stdout(printed) returned _
      and printed == text.bytes
  }

  stated = if options.one_reader { trace.with_one_reader() } else { trace }
  found = Analysis.of(stated, input, analysis_settings(options, input))
  for index, listing in found.listings {
    invariant Output.save.calls.size == index

    contents = extracts.contents(input, found.index.header, listing.extract)
    input.check_unchanged()
    output.save(extracts.file_name(index + 1, input.name()), contents)
  }

  var all: List<u8>? = none
  if options.combine and not found.listings.is_empty() {
    contents = combined.contents(input, found)
    input.check_unchanged()
    output.save(extracts.combined_file_name(input.name()), contents)
    all = contents
  }

  if found.chart() is some(chart) { output.save("plot.svg", svg.draw(chart, input.name())) }

  // This comes last, so that a folder with a report is complete.
  text = report.text(input.name(), found, all)
  output.save("report.txt", text)
  io.write_stdout(text)
}

fn run(options: Options) -> u8 {
  // The report is on the samples that were just taken or loaded, with the user's options.
  claim before publish(published, _, _, given) {
    identical(given, options) and match options.command {
      :run(_, _, _, _) => last watch.run(_, _, _, _) returned trace and trace == published
      :attach(_, _, _) => last watch.attach(_, _) returned trace and trace == published
      :report(_, _) => last load(_, _, _) returned trace and trace == published
    }
  }

  // What's saved is what was measured, whatever the options.
  claim before keep(kept, _, _) {
    if options.command is :run(_, _, _, _) {
      last watch.run(_, _, _, _) returned trace and trace == kept
    } else {
      last watch.attach(_, _) returned trace and trace == kept
    }
  }

  match options.command {
    :run(file, program, arguments, how) => {
      input = Input.open(file.path())
      output = Output.prepare(options.out.path())
      stdin: Path? = if how.stdin { file.path() } else { none }
      sampling = watch.Settings { input: input.stat, interval: how.interval }
      trace = watch.run(program.setting(), arguments, stdin, sampling)
      keep(trace, input, output)
      publish(trace, input, output, options)
      if trace.ending.is_success() { 0 } else { 1 }
    }
    :attach(file, pid, how) => {
      input = Input.open(file.path())
      output = Output.prepare(options.out.path())
      trace = watch.attach(pid, watch.Settings { input: input.stat, interval: how.interval })
      keep(trace, input, output)
      publish(trace, input, output, options)
      0
    }
    :report(file, samples) => {
      input = Input.open(file.path())
      trace = load(samples.path(), input, options.measure)
      publish(trace, input, Output.prepare(options.out.path()), options)
      0
    }
  }
}

fn main() -> u8 {
  options = cli.read<Options>("slowpart") catch e { return cli.report(e) }
  run(options) catch e { io.report(2, "slowpart: {e}") }
}
