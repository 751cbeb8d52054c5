// Decides whether the copy that the destination has of a file is current.
import io
import unix { Metadata }
import ./compare
import ./destination { Destination }
import ./extents { Extents, Offset }
import ./kernel
import ./permissions
import ./probe
import ./source { Source }
import ./versions
import ./zeros

// How what DEST has under a name stands to the source's. With `holes`, nothing else is wrong.
pub type Standing = new | changed | holes | current

// What's compared, besides the lengths.
pub type Basis = times | contents

// What a copy has to meet. `is_filled` is true of a marked file too.
pub data Terms { basis: Basis, is_filled: Bool }

// A file of the source, and what the destination has at the same path.
pub data Pair {
  from: read Source,
  to: read Destination,
  path: Str,
  original: Metadata,
  existing: Metadata,
}

// Whether the file at `path` below `top` has these contents, by its size, its reads and its maps.
spec fn has_contents(top: io.Folder, path: Str, file: Metadata, contents: [u8]) -> Bool {
  contents.size == file.size
    and io.holds(top.name_of(path), contents)
    and every kernel.map(asked, mapped, _, _) returned found {
      if asked.folder.name == top.name and mapped == path {
        every at in 0..contents.size {
          if zeros.is_nonzero(contents, at) { extents.is_covered(found.data, at) }
        }
      }
    }
}

spec fn Pair.has_equal_contents(self) -> Bool {
  every ours: List<u8> {
    every theirs: List<u8> {
      if has_contents(@from.folder, @path, @original, ours)
          and has_contents(@to.folder, @path, @existing, theirs) {
        every at in 0..ours.size { compare.agree_at(ours, theirs, at) }
      }
    }
  }
}

// Whether the copy has been mapped, and has space for every byte.
spec fn Pair.copy_is_solid(self) -> Bool {
  any kernel.map(top, path, file, _) returned found {
    top.folder.name == @to.folder.name
      and path == @path
      and file == @existing
      and every at in 0..file.size {
        extents.is_covered(found.data, at) or extents.is_covered(found.preallocated, at)
      }
  }
}

spec fn Pair.meets(self, terms: Terms) -> Bool {
  @existing.kind is :file
    and @existing.size == @original.size
    and (if terms.basis is :times {
      @existing.modified == @original.modified
    } else {
      @has_equal_contents()
    })
    and (not terms.is_filled or @copy_is_solid())
}

// Preallocated space isn't a hole. But the room that a file occupies may lie past its end, so only
// the map is believed.
fn Pair.copy_has_holes(self, length: Offset) -> Bool {
  _ = @to.folder.open(@path)  // This says why it can't be read, which a failed map doesn't.
  found = kernel.map(@to.top(), @path, @existing, length)
  Extents.of(found.data + found.preallocated) != Extents.whole(length)
}

// Where neither side has data, both read as zeros.
fn Pair.has_same_bytes(self, file: io.File, length: Offset) -> Bool {
  earlier = @to.folder.open(@path)
  versions.wait_until_changes_show(@existing)
  ours = kernel.map(@from.top(), @path, @original, length)
  theirs = kernel.map(@to.top(), @path, @existing, length)
  is_same = compare.agree_in(file, earlier, Extents.of(ours.data + theirs.data))
  versions.check_unchanged(earlier, @existing)
  is_same
}

// A file that's mounted in two places has two names, but one link.
pub fn Pair.copy_has_another_name(self) -> Bool {
  @existing.links != 1 or @existing.is_same_file(@original)
}

// Whether giving the copy the source's permissions, owner and time would alter it.
fn Pair.would_alter_copy(self, file: io.File) -> Bool {
  has = permissions.details_at(@to.folder, @path, @existing)
  has != permissions.details_for_copy(@from.folder, @path, @original)
    and has != probe.try_details(@to, @path, file, @original)
}

fn Pair.examine(self, file: io.File, terms: Terms) -> Standing {
  if @existing.kind is not :file or @existing.size != @original.size { return :changed }

  if @copy_has_another_name() and @would_alter_copy(file) { return :changed }

  length = Offset.of(@original.size) else fail file.error(:too_large)
  is_same = match terms.basis {
    :times => @existing.modified == @original.modified
    :contents => @has_same_bytes(file, length)
  }

  if not is_same { return :changed }

  if terms.is_filled and @copy_has_holes(length) { :holes } else { :current }
}

// A copy that's unreadable, damaged or being changed can be replaced like any other.
fn Pair.is_fault_of_copy(self, failure: io.Error) -> Bool {
  failure.path == @to.folder.name_of(@path) and failure.reason is :denied | :other | :changed
}

// Fails if the source is no longer as `original` has it.
pub fn Pair.judge(self, terms: Terms) -> Standing {
  // A copy is only called current if it is.
  claim if succeeds and result is :current { @meets(terms) }

  // An ordinary copy with the source's length and time is never copied again, nor read.
  claim if terms.basis is :times { io.File.read_at never called }
  claim if succeeds
      and terms == Terms { basis: :times, is_filled: false }
      and @existing.kind is :file
      and (@existing.size, @existing.modified) == (@original.size, @original.modified)
      and @existing.links == 1
      and (@existing.device, @existing.inode) != (@original.device, @original.inode) {
    result is :current
  }

  claim never uses files except [files.read, kernel.map, probe.try_details]

  file = @from.folder.open(@path)
  versions.wait_until_changes_show(@original)
  found = @examine(file, terms) catch io.Error(failure) {
    if not @is_fault_of_copy(failure) { fail failure }

    :changed
  }

  versions.check_unchanged(file, @original)
  found
}

// Whether `judge` has found this copy current.
pub spec fn was_current(
  from: Source,
  to: Destination,
  path: Str,
  original: Metadata,
  existing: Metadata,
  terms: Terms,
) -> Bool {
  any Pair.judge(pair, how) returned :current {
    pair.from.folder.name == from.folder.name
      and pair.to.folder.name == to.folder.name
      and pair.path == path
      and pair.original == original
      and pair.existing == existing
      and how == terms
  }
}
