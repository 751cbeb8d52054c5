// Helpers for the tests that run on a fake disk.
import io
import ./source { Source }

pub fn empty_source(path: Path) -> Source {
  io.make_folders(path)
  source.open(path)
}
