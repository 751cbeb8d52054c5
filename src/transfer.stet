// Moves one file's bytes into a new file, leaving the holes that a layout calls for.
import io
import system { Disk }
import ./extents { Extent, Offset }
import ./layout { Layout }

const max_chunk_bytes = 1 << 20

// Fills `chunk` from offset `at`. A file that ends sooner has been cut since it was measured.
pub fn read_chunk(file: io.File, at: Offset, edit chunk: [u8]) {
  if file.read_at(at, edit chunk) < chunk.size { fail file.error(:changed) }
}

pub fn buffer_for(extent: Extent) -> List<u8> {
  List.filled(min(extent.length(), max_chunk_bytes), u8(0))
}

spec fn is_part_of(contents: [u8], at: Int, bytes: [u8]) -> Bool {
  0 <= at and at + bytes.size <= contents.size and bytes == contents[at..at + bytes.size]
}

spec fn was_written(offset: Int) -> Bool {
  any io.File.write_at(_, at, bytes) returned _ { at <= offset < at + bytes.size }
}

fn copy_extent(from: io.File, to: io.File, extent: Extent) {
  claim if succeeds {
    every offset in extent.start..extent.end { was_written(offset) }
  }

  var buffer = buffer_for(extent), at = extent.start
  while at < extent.end {
    size = min(buffer.size, extent.end - at)
    read_chunk(from, at, edit buffer[..size])
    to.write_at(at, buffer[..size])
    at += size
  }
}

// Returns false if the file system can't set space aside without writing to it.
fn preallocate(file: io.File, pieces: [Extent]) -> Bool {
  for extent in pieces {
    match Disk.reserve(file.handle, extent.start, extent.length()) {
      :done => {}
      :failed(:unsupported) => return false
      :failed(reason) => fail file.error(reason)
    }
  }

  true
}

// `to` has to be empty, since what isn't written is expected to read as zeros.
pub fn copy_contents(from: io.File, to: io.File, layout: Layout) {
  // The copy gets the layout's length, and all of its data.
  claim if succeeds { io.File.resize returned _ }
  claim before io.File.resize(file, size) { file.name == to.name and size == layout.length }
  claim if succeeds {
    every offset: Int {
      if layout.data.has(offset) { was_written(offset) }
    }
  }

  // Each write has the source's bytes from the same place, and stays inside that length.
  claim before io.File.write_at(file, at, bytes) {
    file.name == to.name and at + bytes.size <= layout.length
  }

  claim before io.File.write_at(_, at, bytes) {
    every contents: List<u8> {
      if io.holds(from.name, contents) { is_part_of(contents, at, bytes) }
    }
  }

  // Setting space aside past the end would make the file longer.
  claim before Disk.reserve(_, at, count) { at + count <= layout.length }

  claim never uses files except [files.read, io.File.resize, io.File.write_at, Disk.reserve]

  // No write would make a hole at the very end, so the length is set by itself.
  to.resize(layout.length)

  prove every extent in layout.allocated.list {
    layout.allocated.has(extent.end - 1) and extent.end <= layout.length
  }

  needs_only_data = layout.allocated == layout.data or preallocate(to, layout.allocated.list)
  to_write = if needs_only_data { layout.data } else { layout.allocated }
  for index, extent in to_write.list {
    invariant every offset: Int {
      if extents.is_covered(to_write.list[..index], offset) { was_written(offset) }
    }

    prove to_write.has(extent.end - 1)
    copy_extent(from, to, extent)
  }
}
