// The tree that's being copied. It's only ever read.
import file_details
import io
import unix { Metadata }
import ./extents { Offset }
import ./kernel
import ./layout { Layout }
import ./policy { FolderRules, Policy }
import ./problem
import ./space
import ./versions

pub type Source { pub readonly folder: io.Folder, pub readonly real_path: Text }

pub fn open(path: Path) -> Source {
  Source { folder: io.Folder.open_to_read(path), real_path: io.real_path(path) }
}

pub fn Source.top(self) -> kernel.Top { kernel.Top { folder: @folder, real_path: @real_path } }

pub fn Source.names(self, folder: Str) -> List<Text> {
  claim if succeeds {
    any io.Folder.list_names(top, path) returned names {
      top.name == @folder.name and path == folder and names == result
    }
  }

  @folder.list_names(folder)
}

// A policy file that's half written could lack a mark, or give another policy.
pub fn Source.load_policy(self, path: Str, inherited: Policy) -> FolderRules {
  claim if succeeds { policy.has_marks_of(result.marked, @folder, path) }

  file = file_details.metadata_in(@folder, path) else fail @folder.error(path, :changed)
  if @has_writer(path, file) {
    fail problem.at(@folder, path, "a program has it open for writing")
  }

  if not versions.is_still_at(@folder, path, file) { fail @folder.error(path, :changed) }

  rules = policy.load(@folder, path, inherited)
  if not versions.is_still_at(@folder, path, file) { fail @folder.error(path, :changed) }

  rules
}

// Finds the data and the holes of the file at `path`, without reading it.
pub fn Source.map(self, path: Str, file: Metadata, length: Offset) -> Layout {
  claim if succeeds { result.length == length }

  found = kernel.map(@top(), path, file, length)

  // Where preallocated space looks like a hole, a file that has space for every byte has no holes.
  if not found.knows_preallocated and space.occupied(file) >= length {
    return Layout.new(length, found.data, extents.Extents.whole(length).list)
  }

  Layout.new(length, found.data, found.preallocated)
}

// Whether the system was asked who's writing the file at `path`, and said nobody or couldn't tell.
pub spec fn Source.found_no_writer(self, path: [u8]) -> Bool {
  any io.Folder.is_open_for_writing(top, asked) returned answer {
    top.name == @folder.name and asked == path and answer != true
  }
}

// A write that's under way, or that goes through a memory map, may never show in the file's times.
// Returns false if the system can't tell.
pub fn Source.has_writer(self, path: Str, file: Metadata) -> Bool {
  claim if succeeds and not result { @found_no_writer(path) }

  // The wait comes first, so that a write is either over by the answer, or moves the times.
  versions.wait_until_changes_show(file)
  @folder.is_open_for_writing(path) == true
}
