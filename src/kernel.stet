// Asks Linux where a file's data is, how long a file may be, and where a link leads, even outside
// this program's limits. std has no calls for those, so kernel.c answers the port.
import glue
import io
import system
import unix { Metadata }
import ./extents { Extent, Offset }
import ./problem

// The folder at the top of a tree. `real_path` has no links in it, and is how kernel.c finds it.
pub data Top { folder: read io.Folder, real_path: Str }

// Names a file below the folder `top`. Its device and inode show that it's still the same one.
pub data Target { top: List<u8>, path: List<u8>, device: Int, inode: Int, length: Offset }

pub data FileMap {
  data: List<Extent>,
  preallocated: List<Extent>,  // space that's been set aside, but never written
  knows_preallocated: Bool,    // false if the file system won't say
}

pub data Inode { device: Int, number: Int }

pub fn inode_of(file: Metadata) -> Inode { Inode { device: file.device, number: file.inode } }

// The plain file that a link leads to, and the name in `folder` by which it gets there.
pub data LinkEnd { file: Inode, folder: Inode, name: List<u8> }

pub port Kernel {
  map(target: Target) readonly -> FileMap fails glue.LibraryError
  allows_length(target: Target) readonly -> Bool fails glue.LibraryError
  follow(top: [u8], path: [u8]) readonly -> LinkEnd? fails glue.LibraryError
}

fn target_of(top: Top, path: Str, file: Metadata, length: Offset) -> Target {
  Target {
    top: system.raw_name_bytes(top.real_path),
    path: system.raw_name_bytes(path),
    device: file.device,
    inode: file.inode,
    length,
  }
}

// Maps the file at `path` below `top`.
pub fn map(top: Top, path: Str, file: Metadata, length: Offset) -> FileMap {
  Kernel.map(target_of(top, path, file, length)) catch e {
    fail problem.at(top.folder, path, "can't be mapped: {e.message}")
  }
}

// Whether its file system and `ulimit -f` would let that file grow to `length`.
pub fn allows_length(top: Top, path: Str, file: Metadata, length: Offset) -> Bool {
  Kernel.allows_length(target_of(top, path, file, length)) catch e {
    fail problem.at(top.folder, "", "can't be probed: {e.message}")
  }
}

// Follows the link at `path` below `top`, and any that it leads to. Returns none unless that brings
// this user to a plain file.
pub fn follow(top: Top, path: Str) -> LinkEnd? {
  Kernel.follow(system.raw_name_bytes(top.real_path), system.raw_name_bytes(path)) catch e {
    fail problem.at(top.folder, path, "can't be followed: {e.message}")
  }
}
