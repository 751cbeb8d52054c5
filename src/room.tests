import file_details
import io
import system { FakeDisk }
import ./fakes { FakeKernel }
import ./fixtures { planned, refreshing, replacing }
import ./kernel { Kernel }

with Kernel = FakeKernel {}, Fs, Disk, FileInfo, FileControl = FakeDisk.new()

// What one of the fake disk's folders may grow by, when it has a name and gets another.
const growth = 4096 + 2 * 4

test "a destination without holes needs room for every byte" {
  Fs.files["s/disk"] = List.filled(1000, u8(0))
  Kernel.data["disk"] = []
  expect need(planned()) == Need { bytes: 512, inodes: 1 }
  expect need(planned(keeps_holes: false)) == Need { bytes: 1512, inodes: 1 }
}

test "a destination without holes needs full lengths when it has some of the names too" {
  for path in ["s/sub/a", "s/sub/b"] { Fs.files[path] = List.filled(1000, u8(0)) }
  for path in ["sub/a", "sub/b"] { Kernel.data[path] = [] }
  io.make_folders("d/sub")
  expect need(planned(keeps_holes: false)).bytes == 516 + 2 * 1512

  // The last step's old file is still there while its replacement is written.
  Fs.files["d/sub/b"] = List.filled(512, u8(1))
  expect need(planned(replacing, keeps_holes: false)).bytes == growth + 516 + 2 * 1512
  Fs.files["d/sub/a"] = List.filled(512, u8(1))
  expect need(planned(replacing, keeps_holes: false)).bytes == 516 + 2 * 1512 - 512
}

test "an old file's room is counted on, unless another name keeps it" {
  for path in ["s/a", "s/b", "d/a"] { Fs.files[path] = List.filled(512, u8(1)) }
  expect need(planned(replacing)) == Need { bytes: growth + 1536, inodes: 1 }
  file_details.make_hard_link("d/a", "kept")
  expect need(planned(replacing)) == Need { bytes: growth + 2048, inodes: 2 }
}

test "what's current takes no room and frees none, and isn't mapped to be dug" {
  for path in ["s/sub/a", "d/sub/a", "s/z", "d/z"] { Fs.files[path] = List.filled(512, u8(1)) }
  for path in ["s/.holecopy", "d/.holecopy"] { Fs.files[path] = copy "dig".bytes }
  file_details.make_symlink("z", "s/link")
  file_details.make_symlink("z", "d/link")
  plan = planned(refreshing)
  expect plan.steps.all(step => step.standing() is :current) and plan.steps.size == 5
  expect need(plan) == Need { bytes: 0, inodes: 0 } and need_if_none_freed(plan) == need(plan)
  expect Kernel.map never called

  Fs.files["d/z"] = [1]
  expect need(planned(refreshing)) == Need { bytes: 1024, inodes: 1 }
}
