// Stands in for the kernel's maps, which a disk in memory doesn't have.
import glue
import sim
import ./extents { Extent, Extents }
import ./kernel { FileMap, Kernel, LinkEnd, Target }

// A file that isn't in `data` has no holes.
pub shared type FakeKernel {
  pub data: Map<Text, List<Extent>> = Map(),
  pub ends: Map<Text, LinkEnd> = Map(),  // Any other link leads to no file.
  // a path that can't be mapped or followed
  pub failing: Text = "",
  pub max_length: Int = extents.max_length,
}

pub FakeKernel is Kernel {
  fn map(self, target: Target) -> FileMap fails glue.LibraryError {
    path = target.path.utf8_lossy()
    if path == @failing or sim.should_fail("map") {
      fail glue.LibraryError { message: "Input/output error" }
    }

    data = @data.get(path) else Extents.whole(target.length).list
    FileMap { data, preallocated: [], knows_preallocated: true }
  }

  fn allows_length(self, target: Target) -> Bool fails glue.LibraryError {
    if sim.should_fail("allows_length") { fail glue.LibraryError { message: "Input/output error" } }

    target.length <= @max_length
  }

  fn follow(self, _top: [u8], path: [u8]) -> LinkEnd? fails glue.LibraryError {
    link = path.utf8_lossy()
    if link == @failing { fail glue.LibraryError { message: "Input/output error" } }

    @ends.get(link)
  }
}
