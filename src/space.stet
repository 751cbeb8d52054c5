// Estimates the room that a copy needs, and decides whether it fits.
import unix { Metadata }
import ./extents { Extent, Extents }
import ./layout { Layout }

pub type BlockSize = Int where 1 <= it <= 0xffff_ffff  // Linux reports it in 32 bits.

// How the destination stores files.
pub data Geometry { block_size: BlockSize, keeps_holes: Bool }

// The space that a file takes on its disk, in bytes.
pub fn occupied(file: Metadata) -> i128 { i128(file.blocks) * 512 }

// File systems don't say what their own records take, so these are generous guesses.
const bytes_per_name = 512
const bytes_per_extent = 64
const data_bytes_per_record_byte = 1024

// A write into preallocated space splits an extent in the middle of the index, which leaves the
// index's blocks partly empty. The worst pattern that's known for ext4 takes 161 bytes an extent.
const bytes_per_split_extent = 256

spec fn touches(list: [Extent], size: BlockSize, block: Int) -> Bool {
  any extent in list {
    extent.start < (block + 1) * size and block * size < extent.end
  }
}

// How many of the first `count` blocks have a byte of some extent in them.
spec fn touched_among(list: [Extent], size: BlockSize, count: Int) -> Int {
  if count <= 0 { return 0 }
  touched_among(list, size, count - 1) + if touches(list, size, count - 1) { 1 } else { 0 }
}

proof fn count_run(list: [Extent], size: BlockSize, from: Int, to: Int, is_touched: Bool) {
  require 0 <= from <= to
  require every block in from..to { touches(list, size, block) == is_touched }
  claim touched_among(list, size, to)
    == touched_among(list, size, from) + if is_touched { to - from } else { 0 }

  if from < to { count_run(list, size, from, to - 1, is_touched) }
}

// A block that two extents share counts once.
fn blocks_touched(set: Extents, size: BlockSize) -> Int {
  claim result == touched_among(set.list, size, set.end().ceil_div(size))

  var total = 0, next_block = 0
  for index, extent in set.list {
    invariant next_block == if index == 0 { 0 } else { set.list[index - 1].end.ceil_div(size) }
    invariant total == touched_among(set.list, size, next_block)

    first = max(extent.start / size, next_block)
    past = extent.end.ceil_div(size)
    proof count_run(set.list, size, next_block, first, false)
    proof count_run(set.list, size, first, past, true)
    total += past - first
    next_block = past
  }

  total
}

// The size of all the blocks that have a byte of the set in them.
pub spec fn touched_bytes(set: Extents, size: BlockSize) -> Int {
  size * touched_among(set.list, size, set.end().ceil_div(size))
}

// The room for a file's contents alone.
pub fn content_bytes(layout: Layout, disk: Geometry) -> Int {
  spec size = disk.block_size
  claim if disk.keeps_holes {
    result == touched_bytes(layout.allocated, size)
  } else {
    result % size == 0 and layout.length <= result < layout.length + size
  }

  if not disk.keeps_holes { return layout.length.round_up(disk.block_size) }

  blocks_touched(layout.allocated, disk.block_size) * disk.block_size
}

// The room for the file system's list of a file's extents. It lists data and preallocated space
// separately, even where they lie side by side.
fn index_bytes(layout: Layout, block_size: BlockSize) -> Int {
  claim result >= 0

  count = layout.data.list.size + layout.allocated.without(layout.data).list.size
  if count <= 1 { return 0 }

  is_split = count > layout.allocated.list.size
  (count * if is_split { bytes_per_split_extent } else { bytes_per_extent }).round_up(block_size)
}

// The room for a file's contents, and for the file system's records of it.
pub fn file_bytes(layout: Layout, disk: Geometry) -> i128 {
  claim if not disk.keeps_holes { result >= layout.length }
  claim result >= content_bytes(layout, disk)

  contents = content_bytes(layout, disk)
  index = index_bytes(layout, disk.block_size)
  i128(contents) + contents / data_bytes_per_record_byte + index + bytes_per_name
}

pub fn folder_or_link_bytes(disk: Geometry) -> i128 { disk.block_size + bytes_per_name }

// An ACL that doesn't fit in its inode takes whole blocks.
pub fn acl_bytes(size: Size, disk: Geometry) -> Int { size.round_up(disk.block_size) }

pub type Growth = i128 where it >= 0

// A folder that has names already may be full. Then one more name can split any of its blocks, or
// make it start an index.
pub fn folder_growth(folder: Metadata, disk: Geometry) -> Growth {
  occupied(folder) + 2 * disk.block_size
}

// What a step takes while it's made, and what it frees afterward by replacing something.
pub data Change { takes: i128, frees: i128 }

spec fn in_use_during(changes: [Change], step: Int) -> Int {
  changes[..step].sum(change => change.takes - change.frees) + changes[step].takes
}

// The most that's in use at once, when the steps are taken in order.
pub fn peak(changes: [Change]) -> i128 {
  claim every step in 0..changes.size { in_use_during(changes, step) <= result }
  claim result == 0 or any step in 0..changes.size { in_use_during(changes, step) == result }

  var in_use = i128(0), most = i128(0)
  for index, change in changes {
    // This is negative when the steps so far have freed more than they took.
    invariant in_use == changes[..index].sum(done => done.takes - done.frees)

    most = max(most, in_use + change.takes)
    in_use += change.takes - change.frees
  }

  most
}

// A file system may run out of inodes before it runs out of bytes.
pub data Need { bytes: i128, inodes: i128 }

// Either is none if the file system doesn't say.
pub data Free { bytes: Int?, inodes: Int? }

pub type Verdict = fits | too_few_bytes(free: Int) | too_few_inodes(free: Int)

pub fn judge(need: Need, free: Free) -> Verdict {
  claim (result is :fits)
    == ((free.bytes is none or need.bytes <= (free.bytes else 0))
      and (free.inodes is none or need.inodes <= (free.inodes else 0)))

  if free.bytes is some(bytes) and need.bytes > bytes { return :too_few_bytes(bytes) }
  if free.inodes is some(inodes) and need.inodes > inodes { return :too_few_inodes(inodes) }

  :fits
}
