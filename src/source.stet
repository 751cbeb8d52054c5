// The tree that's being copied. It's only ever read.
import file_details
import io
import tasks
import unix { Metadata }
import ./extents { Offset }
import ./kernel
import ./layout { Layout }
import ./policy { FolderRules, Policy }
import ./problem
import ./space

pub type Source { pub readonly folder: io.Folder, pub readonly real_path: Text }

pub fn open(path: Path) -> Source {
  Source { folder: io.Folder.open_to_read(path), real_path: io.real_path(path) }
}

pub fn Source.names(self, folder: Str) -> List<Text> {
  claim if succeeds {
    any io.Folder.list_names(top, path) returned names {
      top.name == @folder.name and path == folder and names == result
    }
  }

  @folder.list_names(folder)
}

// A policy file that's half written could lack a mark, or give another policy.
pub fn Source.load_policy(self, path: Str, inherited: Policy) -> FolderRules {
  claim if succeeds { policy.has_marks_of(result.marked, @folder, path) }

  file = file_details.metadata_in(@folder, path) else fail @folder.error(path, :changed)
  if @has_writer(path, file) {
    fail problem.at(@folder, path, "a program has it open for writing")
  }

  @check_not_changed(path, file)
  rules = policy.load(@folder, path, inherited)
  @check_not_changed(path, file)
  rules
}

// Finds the data and the holes of the file at `path`, without reading it.
pub fn Source.map(self, path: Str, file: Metadata, length: Offset) -> Layout {
  claim if succeeds { result.length == length }

  found = kernel.map(@folder, @real_path, path, file, length)

  // Where preallocated space looks like a hole, a file that has space for every byte has no holes.
  if not found.knows_preallocated and space.occupied(file) >= length {
    return Layout.new(length, found.data, extents.Extents.whole(length).list)
  }

  Layout.new(length, found.data, found.preallocated)
}

// A write leaves a file's times alone if it comes in the same tick of the disk's clock as the one
// before. So a file that has just changed is only looked at once that tick is over.
pub fn wait_until_changes_show(file: Metadata) {
  tick = if file.changed.subsecond_nanos == 0 { 2s } else { 20ms }
  age = Clock.now() - file.changed.moment()
  if 0s <= age < tick { _ = tasks.sleep(tick - age) }
}

// Whether the system was asked who's writing the file at `path`, and said nobody or couldn't tell.
pub spec fn Source.found_no_writer(self, path: [u8]) -> Bool {
  any io.Folder.is_open_for_writing(top, asked) returned answer {
    top.name == @folder.name and asked == path and answer != true
  }
}

// A write that's under way, or that goes through a memory map, may never show in the file's times.
// Returns false if the system can't tell.
pub fn Source.has_writer(self, path: Str, file: Metadata) -> Bool {
  claim if succeeds and not result { @found_no_writer(path) }

  // The wait comes first, so that a write is either over by the answer, or moves the times.
  wait_until_changes_show(file)
  @folder.is_open_for_writing(path) == true
}

// The time of the last change counts too, since a program can put the modification time back.
pub fn is_unchanged(now: Metadata, was: Metadata) -> Bool {
  claim result
    == ((now.device, now.inode) == (was.device, was.inode)
      and (now.size, now.modified, now.changed) == (was.size, was.modified, was.changed))

  now.is_same_file(was)
    and now.size == was.size
    and now.modified == was.modified
    and now.changed == was.changed
}

// Whether the entry at `path` has been changed, replaced or removed.
pub fn Source.has_changed(self, path: Str, was: Metadata) -> Bool {
  now = file_details.metadata_in(@folder, path) else return true
  not is_unchanged(now, was)
}

fn Source.check_not_changed(self, path: Str, was: Metadata) {
  if @has_changed(path, was) { fail @folder.error(path, :changed) }
}

pub fn check_unchanged(file: io.File, was: Metadata) {
  claim if succeeds {
    any file_details.metadata_of<io.File>(asked) returned now {
      asked.name == file.name
        and (now.device, now.inode) == (was.device, was.inode)
        and (now.size, now.modified, now.changed) == (was.size, was.modified, was.changed)
    }
  }

  if not is_unchanged(file_details.metadata_of(file), was) { fail file.error(:changed) }
}
