// Decides whether the copy that the destination has of a file is current.
import io
import unix { Metadata }
import ./destination { Destination }
import ./extents { Extents, Offset }
import ./kernel
import ./source { Source }

// How what DEST has under a name stands to the source's. With `holes`, nothing else is wrong.
pub type Standing = new | changed | holes | current

// What's compared, besides the lengths.
pub type Basis = times

// What a copy has to meet. `is_filled` is true of a marked file too.
pub data Terms { basis: Basis, is_filled: Bool }

// A file of the source, and what the destination has at the same path.
pub data Pair {
  from: read Source,
  to: read Destination,
  path: Str,
  original: Metadata,
  existing: Metadata,
}

// Preallocated space isn't a hole. But the room that a file occupies may lie past its end, so only
// the map is believed.
fn Pair.copy_has_holes(self, length: Offset) -> Bool {
  found = kernel.map(@to.folder, @to.real_path, @path, @existing, length)
  Extents.of(found.data + found.preallocated) != Extents.whole(length)
}

fn Pair.compare(self, file: io.File, terms: Terms) -> Standing {
  if @existing.kind is not :file or @existing.size != @original.size { return :changed }

  length = Offset.of(@original.size) else fail file.error(:too_large)
  is_same = match terms.basis {
    :times => @existing.modified == @original.modified
  }

  if not is_same { return :changed }

  if terms.is_filled and @copy_has_holes(length) { :holes } else { :current }
}

// Fails if the source is no longer as `original` has it.
pub fn Pair.judge(self, terms: Terms) -> Standing {
  file = @from.folder.open(@path)
  source.wait_until_changes_show(@original)
  found = @compare(file, terms)
  source.check_unchanged(file, @original)
  found
}
