// The file that the watched program reads. It's kept open, since an importer may move or remove it.
import codec
import csv
import error
import file_details
import io
import printf
import system
import xxh
import ./range { Range }
import ./records { Format, Record, Span, Splitter }
import ./trace { Fingerprint }

const chunk_size = 64 << 10

// `stat` is from when the file was opened.
pub type Input { file: io.File, pub readonly stat: io.Stat }

// What has to be converted before a file's records can be found.
table Obstacle | advice: LogLine {
  utf16        | `is in "UTF-16", so convert it to UTF-8`
  compressed   | `is "compressed", so convert it to plain text by unpacking it`
  cr_alone     | `has lines that end in "CR" alone, so convert those endings to LF`
}

fn marked_obstacle(start: [u8]) -> Obstacle? {
  match start {
    [0xff, 0xfe, ..] | [0xfe, 0xff, ..] => :utf16
    [0x1f, 0x8b, ..] => :compressed                                              // gzip
    [0x50, 0x4b, 0x03, 0x04, ..] => :compressed                                  // zip
    [0xfd, 0x37, 0x7a, 0x58, 0x5a, 0x00, ..] => :compressed                      // xz
    [0x28, 0xb5, 0x2f, 0xfd, ..] => :compressed                                  // zstd
    ['B', 'Z', 'h', '1'..='9', '1', 'A', 'Y', '&', 'S', 'Y', ..] => :compressed  // bzip2
    else => none
  }
}

// Refuses a file whose extracts wouldn't be records.
pub fn Input.open(path: Path) -> Input {
  claim never uses files except [files.read]
  claim every contents: List<u8> {
    if succeeds and result.holds(contents) { contents.has('\n') or not contents.has('\r') }
  }

  file = file_details.open_regular_file(path)
  input = Input { stat: file.stat(), file }
  if input.obstacle() is some(obstacle) { fail error.other("{path} {obstacle.advice}") }
  input
}

fn Input.obstacle(self) -> Obstacle? {
  if marked_obstacle(@chunk_at(0)) is some(obstacle) { return obstacle }
  if @has_cr_alone() { :cr_alone } else { none }
}

// This only reads as far as the first LF.
fn Input.has_cr_alone(self) -> Bool {
  claim never uses files except [files.read]
  claim every contents: List<u8> {
    if succeeds and @holds(contents) { result == (contents.has('\r') and not contents.has('\n')) }
  }

  var offset: Size = 0, has_cr = false
  while offset < @size() {
    invariant every contents: List<u8> {
      if @holds(contents) {
        offset <= contents.size
          and has_cr == contents[..offset].has('\r')
          and not contents[..offset].has('\n')
      }
    }

    chunk = @chunk_at(offset)
    if chunk.has('\n') { return false }
    has_cr = has_cr or chunk.has('\r')
    offset += chunk.size
  }

  has_cr
}

fn Input.chunk_at(self, offset: Size) -> List<u8> {
  @read(Range { from: offset, to: min(offset + chunk_size, @size()) })
}

// The name as it's safe to show.
pub fn Input.name(self) -> Text { printf.replace_control_chars(@file.name.trim_prefix("./")) }

pub fn Input.size(self) -> Size { @stat.size }

// Whether these are the input's contents, as far as any read has shown. That would be false after a
// write, so a function whose claims rest on it also claims that it only reads.
pub spec fn Input.holds(self, contents: [u8]) -> Bool {
  contents.size == @stat.size and io.holds(@file.name, contents)
}

// Call this after reading, and before anything that was read is saved.
pub fn Input.check_unchanged(self) {
  claim if succeeds { last io.File.stat(_) returned now and now == @stat }

  if @file.stat() != @stat {
    fail error.other("{@name()} has changed, so the offsets no longer say what was read")
  }
}

pub fn Input.fingerprint(self) -> Fingerprint {
  claim if succeeds { Input.check_unchanged returned _ and Input.read never called }
  claim if succeeds {
    after io.File.read_with(_, _, _, _) returned _ { Input.check_unchanged returned _ }
  }

  var hash = xxh.Xxh64.new()
  @file.read_with(chunk => hash.add(chunk))
  @check_unchanged()
  Fingerprint { size: @size(), xxh64: codec.hex(hash.digest().be_bytes()) }
}

pub fn Input.guess_separator(self) -> u8 {
  start = @read(Range { from: 0, to: min(@size(), 64 << 10) })
  csv.guess_separator(start.utf8_lossy())
}

pub fn Input.read(self, range: Range) -> List<u8> {
  claim never uses files except [files.read]
  claim if succeeds { result.size == range.size() }
  claim every contents: List<u8> {
    if succeeds and @holds(contents) and range.to <= contents.size {
      result == contents[range.from..range.to]
    }
  }

  @file.read_exact(range.from, range.size()) else fail @file.error(:changed)
}

pub fn Input.splitter(self, format: Format) -> Splitter {
  claim result.format == format and result.start == 0 and result.end == @size()
  claim every contents: List<u8> {
    if contents.size == @size() { result.agrees_with(contents) }
  }

  Splitter.new(format, Range { from: 0, to: @size() }, 1)
}

// Reads as much as the splitter needs to find its next record.
pub fn Input.next_record(self, edit splitter: Splitter) -> Span? {
  claim never uses files except [files.read]
  claim splitter.format == (old splitter).format and splitter.end == (old splitter).end

  // No byte is passed over.
  claim if succeeds {
    if result is some(span) {
      span.range.from == (old splitter).start and span.range.to == splitter.start
    } else {
      splitter.start == (old splitter).start and splitter.start == splitter.end
    }
  }

  claim every contents: List<u8> {
    if succeeds and @holds(contents) and (old splitter).agrees_with(contents) {
      splitter.agrees_with(contents)
        and if result is some(span) { splitter.format.is_record(contents, span) }
    }
  }

  loop {
    invariant every contents: List<u8> {
      if @holds(contents) and (old splitter).agrees_with(contents) {
        splitter.agrees_with(contents)
      }
    }

    if splitter.next() is some(span) { return span }
    awaited = splitter.awaited()
    if awaited.size() == 0 { return none }
    splitter.add(@read(Range { ..awaited, to: min(awaited.from + chunk_size, awaited.to) }))
  }
}

// Visits the records of a span, or all of them.
pub fn Input.each_record(self, format: Format, only: Span?, visit: fn(Record)) {
  var splitter = if only is some(span) {
    Splitter.new(format, span.range, span.first_line)
  } else {
    @splitter(format)
  }

  while @next_record(edit splitter) is some(span) { visit(splitter.record(span)) }
}
