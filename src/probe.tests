import system { FakeDisk }
import unix { DiskSpace, Metadata }
import ./fakes { FakeKernel }
import ./fixtures { empty_source }
import ./kernel { Kernel }

with Kernel = FakeKernel {}, Fs, Disk, FileInfo, FileControl = FakeDisk.new()

// Measures a disk that says the sample takes this many sectors, at each of its three looks.
fn measured(sectors: [Int]) -> Geometry {
  sample = io.create_new("sample", none)
  real = file_details.metadata_of(sample)
  for blocks in sectors {
    FileInfo.stat_of.answer_next(:ok(Metadata { ..real, blocks }))
  }

  geometry = measure(sample)
  io.remove("sample")
  geometry
}

test "a disk keeps holes if the sample takes little space" {
  expect measured([0, 8, 16]) == Geometry { block_size: 4096, keeps_holes: true }
  expect measured([0, 128, 256]) == Geometry { block_size: 65_536, keeps_holes: true }
  expect measured([8, 16, 24]) == Geometry { block_size: 4096, keeps_holes: true }
}

test "a disk that fills the sample in, or hides its size, doesn't" {
  expect measured([0, 64, 1024]) == Geometry { block_size: 32_768, keeps_holes: false }
  expect not measured([0, 8, 72]).keeps_holes
  expect not measured([0, 0, 0]).keeps_holes
}

test "probing leaves nothing behind" {
  to = destination.open("d", empty_source("s"))
  Kernel.max_length = 1 << 20
  expect geometry(to) == Geometry { block_size: 4096, keeps_holes: false }
  try_length(to, "disk", 1 << 20)
  expect try_length(to, "disk", (1 << 20) + 1) fails io.Error {
    path: "d/disk",
    reason: :too_large,
    ..,
  }

  expect io.list_names("d").is_empty()
}

test "a disk that reports no sizes isn't taken to be full" {
  FileInfo.disk_space.answer_next(:ok(DiskSpace {
    total: 0,
    free: 0,
    available: 0,
    files: 0,
    files_free: 0,
  }))

  expect free_room(".") == Free { bytes: none, inodes: none }
  FileInfo.disk_space.answer_next(:ok(DiskSpace {
    total: 9,
    free: 5,
    available: 0,
    files: 9,
    files_free: 2,
  }))

  expect free_room(".") == Free { bytes: 0, inodes: 2 }
}
