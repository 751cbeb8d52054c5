import ./samples { Small, covers, extents_of, pieces_from }

const sparse_disk = Geometry { block_size: 4096, keeps_holes: true }
const solid_disk = Geometry { block_size: 32_768, keeps_holes: false }

test "the estimate is in the destination's blocks" {
  file = Layout.new(1 << 40, extents_of([(0, 1), (4095, 4097), (1 << 20, (1 << 20) + 1)]).list, [])
  expect content_bytes(file, sparse_disk) == 3 * 4096
  expect content_bytes(file, Geometry { block_size: 512, keeps_holes: true }) == 4 * 512
  expect content_bytes(file, Geometry { block_size: 65_536, keeps_holes: true }) == 2 * 65_536
}

test "without holes, the estimate is the full length" {
  expect content_bytes(Layout.new((1 << 40) + 1, [], []), solid_disk) == (1 << 40) + 32_768
  expect content_bytes(Layout.full(0), solid_disk) == 0
  expect file_bytes(Layout.full(extents.max_length), solid_disk) > extents.max_length
}

test "the estimate matches a count of blocks, byte by byte" (
  pairs: List<(Small, Small)>,
  size: Small,
) {
  pieces = pieces_from(pairs)
  block_size = size + 1
  var blocks = Set<Int>()
  for at in 0..40 {
    if covers(pieces, at) { _ = blocks.add(at / block_size) }
  }

  expect content_bytes(Layout.new(40, pieces, []), Geometry { block_size, keeps_holes: true })
    == blocks.size * block_size
}

fn index_of(data: [(Int, Int)], preallocated: [(Int, Int)]) -> Int {
  index_bytes(Layout.new(100, extents_of(data).list, extents_of(preallocated).list), 1)
}

test "data and preallocated space are separate extents, which cost more where they meet" {
  expect index_of([(0, 100)], []) == 0 and index_of([], [(0, 100)]) == 0
  expect index_of([(0, 10), (20, 30)], []) == 2 * 64
  expect index_of([(0, 10)], [(20, 30)]) == 2 * 64
  expect index_of([(0, 10)], [(10, 30)]) == 2 * 256
  expect index_of([(10, 20), (30, 40)], [(0, 100)]) == 5 * 256
}

test "a file's records add to its room" {
  file = Layout.new(1 << 20, extents_of([(0, 1)]).list, extents_of([(0, 1 << 20)]).list)
  expect file_bytes(file, sparse_disk) == (1 << 20) + 1024 + 4096 + 512
}

test "a copy may take the last byte and the last inode, and no more" {
  need = Need { bytes: 100, inodes: 3 }
  expect judge(need, Free { bytes: 100, inodes: 3 }) == :fits
  expect judge(need, Free { bytes: 99, inodes: 3 }) == :too_few_bytes(99)
  expect judge(need, Free { bytes: none, inodes: 2 }) == :too_few_inodes(2)
  expect judge(need, Free { bytes: none, inodes: none }) == :fits
}

test "an old file's room is only free once its replacement is whole" {
  expect peak([]) == 0
  expect peak([Change { takes: 5, frees: 0 }, Change { takes: 7, frees: 0 }]) == 12
  expect peak([Change { takes: 5, frees: 100 }, Change { takes: 7, frees: 0 }]) == 5
  expect peak([Change { takes: 7, frees: 0 }, Change { takes: 5, frees: 100 }]) == 12
}
