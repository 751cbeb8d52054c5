import system { FileKind, FileTime }

fn entry(kind: FileKind, device: Int, inode: Int) -> Metadata {
  time = FileTime.from_seconds(0)
  Metadata {
    kind,
    size: 0,
    mode: 0,
    user: 0,
    group: 0,
    links: 1,
    device,
    inode,
    blocks: 0,
    modified: time,
    changed: time,
    accessed: time,
  }
}

test "a folder is only shared if it's a separate one, on the disk that was measured" {
  may_replace = each(true, false)
  folder = entry(:folder, 1, 1)
  expect find(folder, entry(:folder, 1, 2), 1, may_replace) is none
  expect find(folder, entry(:folder, 2, 2), 1, may_replace) == :other_disk
  expect find(folder, folder, 1, may_replace) == :same_folder
  expect find(folder, entry(each(:file, :link), 1, 2), 1, may_replace) == :not_a_folder
}

test "a file or a link is replaced on request, and nothing else is" {
  file = entry(:file, 1, 1)
  old_file = entry(each(:file, :link), 1, 2)
  expect find(file, old_file, 1, true) is none and find(file, old_file, 1, false) == :exists
  expect find(file, entry(each(:folder, :block_device, :pipe), 1, 2), 1, true) == :not_a_file
}
