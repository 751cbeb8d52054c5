// Asks Linux where a file's data is. std has no call for that, so kernel.c answers the port.
import glue
import io
import system
import unix { Metadata }
import ./extents { Extent, Offset }
import ./problem

// Names a file below the folder `top`. Its device and inode show that it's still the same one.
pub data Target { top: List<u8>, path: List<u8>, device: Int, inode: Int, length: Offset }

pub data FileMap {
  data: List<Extent>,
  preallocated: List<Extent>,  // space that's been set aside, but never written
  knows_preallocated: Bool,    // false if the file system won't say
}

pub port Kernel {
  map(target: Target) readonly -> FileMap fails glue.LibraryError
}

// Maps the file at `path` below `top`, whose own path with no links in it is `real_top`.
pub fn map(top: io.Folder, real_top: Str, path: Str, file: Metadata, length: Offset) -> FileMap {
  target = Target {
    top: system.raw_name_bytes(real_top),
    path: system.raw_name_bytes(path),
    device: file.device,
    inode: file.inode,
    length,
  }

  Kernel.map(target) catch e { fail problem.at(top, path, "can't be mapped: {e.message}") }
}
