import system { FileKind, FileTime }

fn entry(kind: FileKind, device: Int, inode: Int) -> Metadata {
  time = FileTime.from_seconds(0)
  Metadata {
    kind,
    size: 0,
    mode: 0,
    user: 0,
    group: 0,
    links: 1,
    device,
    inode,
    blocks: 0,
    modified: time,
    changed: time,
    accessed: time,
  }
}

fn occupant(existing: Metadata) -> Occupant {
  Occupant { entry: existing, has_same_spelling: true, is_marked: false }
}

test "a folder is only shared if it's a separate one, on the disk that was measured" {
  may_replace = each(true, false)
  folder = entry(:folder, 1, 1)
  expect find(folder, occupant(entry(:folder, 1, 2)), 1, may_replace) is none
  expect find(folder, occupant(entry(:folder, 2, 2)), 1, may_replace) == :other_disk
  expect find(folder, occupant(folder), 1, may_replace) == :same_folder
  expect find(folder, occupant(entry(each(:file, :link), 1, 2)), 1, may_replace) == :not_a_folder
}

test "a file or a link is replaced on request, and nothing else is" {
  file = entry(:file, 1, 1)
  old_file = occupant(entry(each(:file, :link), 1, 2))
  expect find(file, old_file, 1, true) is none and find(file, old_file, 1, false) == :exists

  other = occupant(entry(each(:folder, :block_device, :pipe), 1, 2))
  expect find(file, other, 1, true) == :not_a_file
}

test "nothing is shared or replaced under another spelling" {
  kind: FileKind = each(:folder, :file, :link)
  respelled = Occupant { ..occupant(entry(kind, 1, 2)), has_same_spelling: false }
  expect find(entry(kind, 1, 1), respelled, 1, true) == :other_spelling
}

test "a mark only keeps a link from replacing a file" {
  ours: FileKind = each(:file, :link)
  theirs: FileKind = each(:file, :link)
  marked = Occupant { ..occupant(entry(theirs, 1, 2)), is_marked: true }
  expect find(entry(ours, 1, 1), marked, 1, true)
    == if ours is :link and theirs is :file { :link_over_mark } else { none }
}
