import system { FakeDisk }
import ./fakes { FakeKernel }
import ./kernel { FileMap, Kernel }
import ./samples { extents_of }

with Kernel = FakeKernel {}, Fs, Disk, FileInfo, FileControl = FakeDisk.new()

// Maps a file of 2,048 bytes that takes this many sectors, and whose first 512 bytes are data.
fn mapped(sectors: Int, knows_preallocated: Bool) -> Layout {
  Fs.files["s/disk"] = List.filled(2048, u8(0))
  file = file_details.metadata_of(io.open("s/disk"))
  Kernel.map.answer_next(FileMap {
    data: extents_of([(0, 512)]).list,
    preallocated: [],
    knows_preallocated,
  })

  open("s").map("disk", Metadata { ..file, blocks: sectors }, 2048)
}

test "a file's size on disk only matters if the system can't show preallocated space" {
  expect mapped(4, false).allocated == extents_of([(0, 2048)])
  expect mapped(4, false).data == extents_of([(0, 512)])
  expect mapped(3, false).allocated == extents_of([(0, 512)])
  expect mapped(4, true).allocated == extents_of([(0, 512)])
}
