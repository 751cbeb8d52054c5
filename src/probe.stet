// Finds out how the destination stores files, by trying one there.
import file_details
import io
import unix { FileInfo, Metadata }
import ./destination { Destination }
import ./extents { Offset }
import ./kernel
import ./permissions { Details }
import ./space { BlockSize, Free, Geometry, occupied }

const sample_blocks = 16

// The sample has data in only two of its blocks. A disk that says it takes no space at all can't be
// believed, and full lengths are the safe guess.
fn shows_holes(sample_bytes: i128, block_size: BlockSize) -> Bool {
  0 < sample_bytes < sample_blocks / 2 * block_size
}

fn add_holes(sample: io.File, block_size: BlockSize) {
  sample.resize(sample_blocks * block_size)
  sample.write_at(sample_blocks / 2 * block_size, [1])
  sample.sync()
}

fn measure(sample: io.File) -> Geometry {
  empty = file_details.metadata_of(sample)
  sample.write_at(0, [1])
  sample.sync()

  // Some disks hand out space in larger units than the block size that they report.
  first_byte_takes = occupied(file_details.metadata_of(sample)) - occupied(empty)
  block_size =
    BlockSize.of(max(i128(empty.block_size), first_byte_takes)) else fail sample.error(:unsupported)

  // A nearly full disk that fills the sample in may still have room for a small copy.
  add_holes(sample, block_size) catch io.Error { reason: :full, .. } {
    return Geometry { block_size, keeps_holes: false }
  }

  keeps_holes = shows_holes(occupied(file_details.metadata_of(sample)), block_size)
  Geometry { block_size, keeps_holes }
}

pub fn geometry(to: Destination) -> Geometry { to.drafting("", () => measure(to.new_draft())) }

// Fails with :too_large if the file for `path` couldn't be this long.
pub fn try_length(to: Destination, path: Str, length: Offset) {
  to.drafting(path, () => {
    sample = file_details.metadata_of(to.new_draft())
    if not kernel.allows_length(to.top(), destination.draft_name, sample, length) {
      fail to.folder.error(path, :too_large)
    }
  })
}

// What a new copy of `file` would get. The user may not be allowed to give it the source's owner,
// and the disk may not hold its permissions or its time. The sample stays empty, so it gives
// nothing away.
pub fn try_details(to: Destination, path: Str, file: io.File, original: Metadata) -> Details {
  claim never uses files except [
    files.read,
    io.Folder.create_new,
    io.Folder.remove,
    permissions.pass_on,
  ]

  to.drafting(path, () => {
    sample = to.new_draft()
    _ = permissions.pass_on(file, sample, original)
    permissions.details_at(to.folder, destination.draft_name, file_details.metadata_of(sample))
  })
}

// The bytes are those that anyone may use, so even root leaves the disk's reserve alone.
pub fn free_room(path: Path) -> Free {
  match FileInfo.disk_space(path) {
    :ok(disk) => Free {
      bytes: if disk.total > 0 { disk.available } else { none },
      inodes: if disk.files > 0 { disk.files_free } else { none },
    }
    :failed(reason) => fail io.error(path, reason)
  }
}
