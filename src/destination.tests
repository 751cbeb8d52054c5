import system { FakeDisk }

with Fs, Disk, FileInfo, FileControl = FakeDisk.new()

test "a folder isn't inside another just because its name starts the same" {
  expect is_within("/a/b", "/a") and is_within("/a", "/a") and is_within("/a", "/")
  expect not is_within("/ab", "/a") and not is_within("/", "/a")
}

test "the source can't be the destination, or inside it, or around it" {
  io.make_folders("top/s/old")
  file_details.make_symlink("top/s", "link")
  expect open(
    each("top/s", "top/s/old", "top/s/new", "top", "link/new"),
    "/here/top/s",
  ) fails Problem { .. }
  expect not io.exists("top/s/new")
}

test "one run at a time has the destination" {
  first = open("d", "/here/s")
  expect open("d", "/here/s") fails Problem { message: "d: another run is using it" }
  expect first.is_new
}

test "a draft that a crash left is removed" {
  Fs.files["d/.holecopy-draft"] = [1]
  expect not open("d", "/here/s").is_new
  expect Fs.files.is_empty()
}

test "a draft doesn't take the place of a file, and is removed when it fails" {
  Fs.files["d/disk"] = [1]
  to = open("d", "/here/s")
  expect to.drafting("disk", () => {
    to.new_draft().add([2])
    to.publish("disk", may_replace: false)
  }) fails io.Error { reason: :exists, .. }

  expect io.read("d/disk") == [1] and io.list_names("d") == ["disk"]
}

test "a folder that a killed run made is durable before it's used" {
  file_details.make_folder("d", 0o700, durable: false)
  _ = open("d", "/here/s")
  Disk.restart(each(0..9))
  expect io.exists("d")
}
