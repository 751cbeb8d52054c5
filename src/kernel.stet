// Asks Linux where a file's data is. std has no call for that, so kernel.c answers the port.
import glue
import ./extents { Extent, Offset }

// Names a file below the folder `top`. Its device and inode show that it's still the same one.
pub data Target { top: List<u8>, path: List<u8>, device: Int, inode: Int, length: Offset }

pub data FileMap {
  data: List<Extent>,
  preallocated: List<Extent>,  // space that's been set aside, but never written
  knows_preallocated: Bool,    // false if the file system won't say
}

pub port Kernel {
  map(target: Target) readonly -> FileMap fails glue.LibraryError
}
