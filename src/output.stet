// The folder for one run's results.
import error
import io
import system

pub type Output { folder: Path }

// A folder that's in use is refused, or another run's extracts could be taken for this one's.
pub fn Output.prepare(folder: Path) -> Output {
  io.make_folders(folder)
  if not io.list_names(folder).is_empty() {
    fail error.other("{folder} isn't empty, so choose another folder for --out")
  }

  Output { folder }
}

pub fn Output.save(self, name: Str, contents: [u8]) {
  claim if succeeds {
    last io.save_new(_, saved, _) returned _ and saved == contents
  }

  io.save_new("{@folder}/{name}", contents)
}
