// Compares the bytes of two files.
import io
import ./extents { Extent, Extents }
import ./transfer

pub spec fn agree_at(a: [u8], b: [u8], at: Int) -> Bool {
  0 <= at < a.size and at < b.size and a[at] == b[at]
}

fn agree_in_extent(first: io.File, second: io.File, extent: Extent) -> Bool {
  claim every a: List<u8> {
    every b: List<u8> {
      if succeeds and result and io.holds(first.name, a) and io.holds(second.name, b) {
        every offset in extent.start..extent.end { agree_at(a, b, offset) }
      }
    }
  }

  var ours = transfer.buffer_for(extent), theirs = transfer.buffer_for(extent), at = extent.start
  while at < extent.end {
    // The files agree in all that has been read so far.
    invariant every a: List<u8> {
      every b: List<u8> {
        if io.holds(first.name, a) and io.holds(second.name, b) {
          every offset in extent.start..at { agree_at(a, b, offset) }
        }
      }
    }

    size = min(ours.size, extent.end - at)
    transfer.read_chunk(first, at, edit ours[..size])
    transfer.read_chunk(second, at, edit theirs[..size])
    if ours[..size] != theirs[..size] { return false }

    prove every a: List<u8> {
      if io.holds(first.name, a) {
        at + size <= a.size and every offset in at..at + size { a[offset] == ours[offset - at] }
      }
    }

    at += size
  }

  true
}

// Reads nothing outside `places`, and stops at the first difference.
pub fn agree_in(first: io.File, second: io.File, places: Extents) -> Bool {
  claim never uses files except [files.read]
  claim every a: List<u8> {
    every b: List<u8> {
      if succeeds and result and io.holds(first.name, a) and io.holds(second.name, b) {
        every at: Int {
          if places.has(at) { agree_at(a, b, at) }
        }
      }
    }
  }

  for index, extent in places.list {
    invariant every a: List<u8> {
      every b: List<u8> {
        if io.holds(first.name, a) and io.holds(second.name, b) {
          every at: Int {
            if extents.is_covered(places.list[..index], at) { agree_at(a, b, at) }
          }
        }
      }
    }

    if not agree_in_extent(first, second, extent) { return false }
  }

  true
}
