import file_details
import system { FakeDisk, FileTime }
import ./fakes { FakeKernel }
import ./fixtures { metadata }
import ./kernel { FileMap, Kernel }
import ./samples { extents_of }
import ./space

with Kernel = FakeKernel {}, Fs, Disk, FileInfo, FileControl = FakeDisk.new()

// Judges d/a as a copy of s/a.
fn judged(basis: Basis = :times, is_filled: Bool = false) -> Standing {
  from = source.open("s")
  to = destination.open("d", from)
  pair = Pair { from, to, path: "a", original: metadata("s/a"), existing: metadata("d/a") }
  pair.judge(Terms { basis, is_filled })
}

// The two files have the same time.
fn make_pair(original: [u8], existing: [u8]) {
  Fs.files["s/a"] = copy original
  Fs.files["d/a"] = copy existing
}

fn set_time(path: Path, nanos: Int) {
  file_details.set_times(path, FileTime.from_nanos(nanos), FileTime.from_nanos(nanos))
}

fn map_of(data: [(Int, Int)], preallocated: [(Int, Int)] = []) -> FileMap {
  FileMap {
    data: extents_of(data).list,
    preallocated: extents_of(preallocated).list,
    knows_preallocated: true,
  }
}

test "a copy with the source's length and time is current, and no data is read" {
  make_pair([1, 2], [3, 4])
  expect judged(is_filled: each(false, true)) == :current
  expect Disk.read_at_yielding never called
}

test "a copy that's a nanosecond older or newer has changed" {
  make_pair([1], [1])
  set_time("s/a", 5000)
  set_time("d/a", each(4999, 5001))
  expect judged() == :changed
}

test "a copy of another length has changed" {
  make_pair([1, 0], List.filled(each(1, 3), u8(1)))
  expect judged() == :changed
}

test "a link is no copy of a file, even with its length and time" {
  Fs.files["s/a"] = [1]
  Fs.files["d/b"] = [1]
  file_details.make_symlink("b", "d/a")
  file_details.set_metadata(io.Folder.open_to_edit("d"), "a", modified: metadata("s/a").modified)
  expect judged() == :changed
}

test "holes only matter in a file that's to be filled" {
  make_pair([0, 0, 0], [0, 0, 0])
  Kernel.data["a"] = extents_of([each((0, 2), (1, 3))]).list
  expect judged() == :current and judged(is_filled: true) == :holes

  set_time("d/a", 1)
  expect judged(is_filled: true) == :changed
}

test "preallocated space isn't a hole, and nor has an empty file any" {
  make_pair([1, 0, 0], [1, 0, 0])
  Kernel.map.answer_next(map_of([(0, 1)], [(1, 3)]))
  expect judged(is_filled: true) == :current

  make_pair([], [])
  expect judged(is_filled: true) == :current
}

test "a copy that occupies its whole length may still have holes" {
  make_pair([1, 0, 0], [1, 0, 0])
  Kernel.map.answer_next(FileMap { ..map_of([(0, 1)]), knows_preallocated: false })
  expect space.occupied(metadata("d/a")) >= 3 and judged(is_filled: true) == :holes
}

// The fake disk has no ACLs, so test/refresh.py tries those.
type Detail = mode | set_id | user | group

fn Detail.alter(self, folder: Path) {
  top = io.Folder.open_to_edit(folder)
  match self {
    :mode => file_details.set_metadata(top, "a", mode: 0o604)
    :set_id => file_details.set_metadata(top, "a", mode: metadata("{folder}/a").mode | 0o4000)
    :user => file_details.set_metadata(top, "a", user: 7)
    :group => file_details.set_metadata(top, "a", group: 7)
  }
}

test "a copy that has another name is only current if it needn't be altered" {
  make_pair([1], [1])
  file_details.make_hard_link("d/a", "last week")
  expect judged() == :current

  detail = each(Detail.all)
  detail.alter("d")
  expect judged() == :changed
  Kernel.data["a"] = []
  expect judged(is_filled: true) == :changed

  io.remove("last week")
  expect judged() == :current and io.list_names("d") == ["a"]
}

test "the source's details count for a copy with another name, but for set-ID bits" {
  make_pair([1], [1])
  file_details.make_hard_link("d/a", "last week")
  detail = each(Detail.all)
  detail.alter("s")
  expect judged() == if detail is :set_id { :current } else { :changed }
}

test "an owner that can't be given doesn't alter a copy" {
  make_pair([1], [1])
  file_details.make_hard_link("d/a", "last week")
  file_details.chown("s/a", 8, 0)
  file_details.chown("d", 7, 0)
  file_details.chown("d/a", 7, 0)
  Fs.user = 7
  expect judged() == :current
}

test "a copy that can't be read isn't current, if it has to be looked into" {
  make_pair([1], [1])
  file_details.chmod("d/a", 0)
  expect judged() == :current and judged(is_filled: true) == :changed
}

test "by content, bytes count and times don't" {
  make_pair([1, 2], [1, 3])
  expect judged(:contents) == :changed

  make_pair([1, 2], [1, 2])
  set_time("d/a", 1)
  expect judged(:contents) == :current

  // Its time would be altered.
  file_details.make_hard_link("d/a", "last week")
  expect judged(:contents) == :changed
}

test "a hole equals written zeros, and nothing else, on either side" {
  (byte, has_data) = (each(u8(0), 1), each("s/a", "d/a"))
  make_pair([0, 0], [0, 0])
  Fs.files[has_data] = [0, byte]
  for path in ["s/a", "d/a"] {
    Kernel.map.answer_next(map_of(if path == has_data { [(1, 2)] } else { [] }))
  }

  expect judged(:contents) == if byte == 0 { :current } else { :changed }
}

test "two files that are all hole aren't read" {
  make_pair([0, 0], [0, 0])
  Kernel.data["a"] = []
  expect judged(:contents) == :current and judged(:contents, is_filled: true) == :holes
  expect Disk.read_at_yielding never called
}

test "a copy that can't be read has changed, but a source that can't be is a failure" {
  make_pair([1], [1])
  Disk.read_at_yielding.answer_next(:failed(:other))
  expect judged(:contents) fails io.Error { path: "s/a", .. }

  Disk.read_at_yielding.answer_next(:ok(1))
  Disk.read_at_yielding.answer_next(:failed(:other))
  expect judged(:contents) == :changed

  file_details.chmod("d/a", 0)
  expect judged(:contents) == :changed
}
