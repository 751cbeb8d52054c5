// Compares the bytes of two files.
import io
import ./extents { Extent, Extents }
import ./transfer

fn agree_in_extent(first: io.File, second: io.File, extent: Extent) -> Bool {
  var ours = transfer.buffer_for(extent), theirs = transfer.buffer_for(extent), at = extent.start
  while at < extent.end {
    size = min(ours.size, extent.end - at)
    transfer.read_chunk(first, at, edit ours[..size])
    transfer.read_chunk(second, at, edit theirs[..size])
    if ours[..size] != theirs[..size] { return false }

    at += size
  }

  true
}

// Reads nothing outside `places`, and stops at the first difference.
pub fn agree_in(first: io.File, second: io.File, places: Extents) -> Bool {
  for extent in places.list {
    if not agree_in_extent(first, second, extent) { return false }
  }

  true
}
