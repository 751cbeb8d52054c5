// Finds the long runs of zeros in a file, which can become holes.
import io
import ./extents { Extent, Extents, Offset }
import ./layout { Layout }
import ./transfer

pub type RunLength = Int where it >= 1

const zero = ascii_set("\0")

// Is shown a file's data in order, and keeps all of the file but its long runs of zeros. What it
// isn't shown counts as zeros, so a run may be partly a hole already.
type Finder { min_run: RunLength, kept: Extents }
  // No short run is left out between two extents.
  claim every i in 1..@kept.list.size { @kept.list[i].start - @kept.list[i - 1].end >= @min_run }

// Keeps these bytes, and the zeros before them too unless they're a long run.
fn Finder.keep(edit self, start: Offset, end: Offset) {
  require @kept.end() <= start <= end
  claim every at: Int {
    if (old self).kept.has(at) or start <= at < end { @kept.has(at) }
  }

  claim @kept.end() <= end

  from = if start - @kept.end() < @min_run { @kept.end() } else { start }
  if from < end { @kept.add(Extent { start: from, end }) }
}

// A piece that's no longer than `min_run` can't have a long run inside it, so only its ends matter.
fn Finder.scan_piece(edit self, at: Offset, piece: [u8]) {
  claim every offset: Int {
    if (old self).kept.has(offset) { @kept.has(offset) }
  }

  claim every offset in at..at + piece.size {
    if piece[offset - at] != 0 { @kept.has(offset) }
  }

  first = piece.skip(0, zero)
  if piece[first..].find_last_where(byte => byte != 0) is some(last) {
    @keep(at + first, at + first + last + 1)
  }
}

fn Finder.scan(edit self, at: Offset, bytes: [u8]) {
  claim every offset: Int {
    if (old self).kept.has(offset) { @kept.has(offset) }
  }

  claim every offset in at..at + bytes.size {
    if bytes[offset - at] != 0 { @kept.has(offset) }
  }

  var done = 0
  while done < bytes.size {
    size = min(@min_run, bytes.size - done)
    @scan_piece(at + done, bytes[done..done + size])
    done += size
  }
}

pub spec fn is_nonzero(contents: [u8], at: Int) -> Bool {
  0 <= at < contents.size and contents[at] != 0
}

fn Finder.scan_extent(edit self, file: io.File, extent: Extent) {
  claim every offset: Int {
    if (old self).kept.has(offset) { @kept.has(offset) }
  }

  claim every contents: List<u8> {
    if succeeds and io.holds(file.name, contents) {
      every offset in extent.start..extent.end {
        if is_nonzero(contents, offset) { @kept.has(offset) }
      }
    }
  }

  var buffer = transfer.buffer_for(extent), at = extent.start
  while at < extent.end {
    size = min(buffer.size, extent.end - at)
    transfer.read_chunk(file, at, edit buffer[..size])
    @scan(at, buffer[..size])
    at += size
  }
}

// Returns `found`, with a hole for each run of at least `min_run` zeros. Only its data is read.
pub fn dig(file: io.File, found: Layout, min_run: RunLength) -> Layout {
  claim never uses files except [files.read]
  claim if succeeds { result.length == found.length }

  // No hole is filled in, and nothing but zeros is dropped.
  claim if succeeds {
    every at: Int {
      if result.allocated.has(at) { found.allocated.has(at) }
    }
  }

  claim every contents: List<u8> {
    if succeeds and io.holds(file.name, contents) {
      every at: Int {
        if found.data.has(at) and is_nonzero(contents, at) { result.data.has(at) }
      }
    }
  }

  var finder = Finder { min_run, kept: Extents.empty() }
  for index, extent in found.data.list {
    invariant every contents: List<u8> {
      if io.holds(file.name, contents) {
        every at: Int {
          if extents.is_covered(found.data.list[..index], at) and is_nonzero(contents, at) {
            finder.kept.has(at)
          }
        }
      }
    }

    finder.scan_extent(file, extent)
  }

  finder.keep(found.length, found.length)  // The zeros at the very end may be a short run.
  found.only(finder.kept)
}
