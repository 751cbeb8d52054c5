// Tells whether a file on either side is still the version that was seen earlier.
import file_details
import io
import tasks
import unix { Metadata }

// The time of the last change counts too, since a program can put the modification time back.
pub fn are_same(now: Metadata, was: Metadata) -> Bool {
  claim result
    == ((now.device, now.inode) == (was.device, was.inode)
      and (now.size, now.modified, now.changed) == (was.size, was.modified, was.changed))

  now.is_same_file(was)
    and now.size == was.size
    and now.modified == was.modified
    and now.changed == was.changed
}

// Returns false if the entry at `path` below `top` has been changed, replaced or removed.
pub fn is_still_at(top: io.Folder, path: Str, was: Metadata) -> Bool {
  now = file_details.metadata_in(top, path) else return false
  are_same(now, was)
}

// Looks at the file that's open, whatever name it has by now.
pub fn check_unchanged(file: io.File, was: Metadata) {
  claim if succeeds {
    any file_details.metadata_of<io.File>(asked) returned now {
      asked.name == file.name
        and (now.device, now.inode) == (was.device, was.inode)
        and (now.size, now.modified, now.changed) == (was.size, was.modified, was.changed)
    }
  }

  if not are_same(file_details.metadata_of(file), was) { fail file.error(:changed) }
}

// A write leaves a file's times alone if it comes in the same tick of the disk's clock as the one
// before. So a file that has just changed is only looked at once that tick is over.
pub fn wait_until_changes_show(file: Metadata) {
  tick = if file.changed.subsecond_nanos == 0 { 2s } else { 20ms }
  age = Clock.now() - file.changed.moment()
  if 0s <= age < tick { _ = tasks.sleep(tick - age) }
}
