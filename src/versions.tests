import system { FakeDisk }

with Fs, Disk, FileInfo, FileControl = FakeDisk.new()

test "any sign of a change is noticed" {
  Fs.files["disk"] = [1]
  file = io.open("disk")
  now = file_details.metadata_of(file)
  check_unchanged(file, now)

  earlier = system.FileTime.from_seconds(1)
  was = each(
    Metadata { ..now, size: 2 },
    Metadata { ..now, inode: now.inode + 1 },
    Metadata { ..now, modified: earlier },
    Metadata { ..now, changed: earlier },
  )
  expect check_unchanged(file, was) fails io.Error { reason: :changed, .. }
}
