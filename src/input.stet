// The file that the watched program reads. It's kept open, since an importer may move or remove it.
import codec
import error
import file_details
import io
import system
import xxh
import ./trace { Fingerprint }

// `stat` is from when the file was opened.
pub type Input { file: io.File, pub readonly stat: io.Stat }

pub fn Input.open(path: Path) -> Input {
  file = file_details.open_regular_file(path)
  Input { stat: file.stat(), file }
}

pub fn Input.name(self) -> Str { @file.name.trim_prefix("./") }

pub fn Input.size(self) -> Size { @stat.size }

// Call this after reading, and before anything that was read is saved.
pub fn Input.check_unchanged(self) {
  if @file.stat() != @stat {
    fail error.other("{@name()} has changed, so the offsets no longer say what was read")
  }
}

pub fn Input.fingerprint(self) -> Fingerprint {
  var hash = xxh.Xxh64.new()
  @file.read_with(chunk => hash.add(chunk))
  @check_unchanged()
  Fingerprint { size: @size(), xxh64: codec.hex(hash.digest().be_bytes()) }
}
