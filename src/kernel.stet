// Asks Linux where a file's data is, and how long a file may be. std has no calls for those, so
// kernel.c answers the port.
import glue
import io
import system
import unix { Metadata }
import ./extents { Extent, Offset }
import ./problem

// Names a file below the folder `top`. Its device and inode show that it's still the same one.
pub data Target { top: List<u8>, path: List<u8>, device: Int, inode: Int, length: Offset }

pub data FileMap {
  data: List<Extent>,
  preallocated: List<Extent>,  // space that's been set aside, but never written
  knows_preallocated: Bool,    // false if the file system won't say
}

pub port Kernel {
  map(target: Target) readonly -> FileMap fails glue.LibraryError
  allows_length(target: Target) readonly -> Bool fails glue.LibraryError
}

fn target_of(real_top: Str, path: Str, file: Metadata, length: Offset) -> Target {
  Target {
    top: system.raw_name_bytes(real_top),
    path: system.raw_name_bytes(path),
    device: file.device,
    inode: file.inode,
    length,
  }
}

// Maps the file at `path` below `top`, whose own path with no links in it is `real_top`.
pub fn map(top: io.Folder, real_top: Str, path: Str, file: Metadata, length: Offset) -> FileMap {
  Kernel.map(target_of(real_top, path, file, length)) catch e {
    fail problem.at(top, path, "can't be mapped: {e.message}")
  }
}

// Whether its file system and `ulimit -f` would let that file grow to `length`.
pub fn allows_length(
  top: io.Folder,
  real_top: Str,
  path: Str,
  file: Metadata,
  length: Offset,
) -> Bool {
  Kernel.allows_length(target_of(real_top, path, file, length)) catch e {
    fail problem.at(top, "", "can't be probed: {e.message}")
  }
}
