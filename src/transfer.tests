import system { FakeDisk }
import ./samples { Small, covers, extents_of, pieces_from }

with Fs, Disk, FileInfo, FileControl = FakeDisk.new()

// Copies a file that has these bytes, and returns the copy's bytes and the space that it took.
fn copied(bytes: [u8], layout: Layout) -> (List<u8>, Int) {
  io.save("from", bytes)
  free_before = Fs.free_bytes
  copy_contents(io.open("from"), io.create_new("to", none), layout)
  (io.read("to"), free_before - Fs.free_bytes)
}

test "a copy has the source's bytes, wherever its holes are" (
  length: Small,
  data: List<(Small, Small)>,
  preallocated: List<(Small, Small)>,
) {
  pieces = pieces_from(data)
  bytes = List.filled_by(length, at => if covers(pieces, at) { u8(at + 1) } else { 0 })
  expect copied(bytes, Layout.new(length, pieces, pieces_from(preallocated))).0 == bytes
}

test "holes aren't written, even one at the very end" {
  bytes: List<u8> = [0, 0, 7, 8, 0, 0, 0]
  expect copied(bytes, Layout.new(7, extents_of([(2, 4)]).list, [])) == (bytes, 2)
}

test "preallocated space is kept, by writing zeros if that's the only way" {
  if each(true, false) { Disk.reserve.answer_next(:failed(:unsupported)) }
  bytes: List<u8> = [1, 0, 0, 0, 0, 0, 0]
  expect copied(bytes, Layout.new(7, extents_of([(0, 1)]).list, extents_of([(1, 5)]).list))
    == (bytes, 5)
}

test "a disk that has no room to preallocate fails the copy" {
  Disk.reserve.answer_next(:failed(:full))
  expect copied([0, 0], Layout.new(2, [], extents_of([(0, 2)]).list)) fails io.Error {
    reason: :full,
    ..,
  }
}

test "an extent may be longer than the buffer" {
  bytes = List.filled_by(max_chunk_bytes + each(0, 1), at => u8(at % 251))
  expect copied(bytes, Layout.full(bytes.size)).0 == bytes
}

test "a source that has been cut short isn't padded with zeros" {
  expect copied([1, 2], Layout.full(3)) fails io.Error { reason: :changed, .. }
}
