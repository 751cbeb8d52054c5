// Paths below the top of the source or the destination. The top itself is "".

pub spec fn joined(folder: [u8], name: [u8]) -> [u8] {
  if folder.size == 0 { name } else { folder + ['/'] + name }
}

pub fn path_below(folder: Str, name: Str) -> Text {
  claim result == joined(folder, name)

  if folder.is_empty() { name } else { "{folder}/{name}" }
}

// Returns the folder and the name.
pub fn split_path(path: Str) -> (Str, Str) {
  if path.cut_last('/') is (folder, some(name)) { (folder, name) } else { ("", path) }
}
