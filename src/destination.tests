import system { FakeDisk }
import ./fixtures { empty_source }

with Fs, Disk, FileInfo, FileControl = FakeDisk.new()

test "a folder isn't inside another just because its name starts the same" {
  expect is_within("/a/b", "/a") and is_within("/a", "/a") and is_within("/a", "/")
  expect not is_within("/ab", "/a") and not is_within("/", "/a")
}

test "the source can't be the destination, or inside it, or around it" {
  io.make_folders("top/s/old")
  file_details.make_symlink("top/s", "link")
  expect open(
    each("top/s", "top/s/old", "top/s/new", "top", "link/new"),
    source.open("top/s"),
  ) fails Problem { .. }
  expect not io.exists("top/s/new")
}

test "one run at a time has the destination" {
  first = open("d", empty_source("s"))
  expect open("d", empty_source("s")) fails Problem { message: "d: another run is using it" }
  expect first.is_new
}

test "a draft that a crash left is removed" {
  Fs.files["d/.holecopy-draft"] = [1]
  expect not open("d", empty_source("s")).is_new
  expect Fs.files.is_empty()
}

test "the draft's name is only left alone if the source has it, and it's excluded" {
  (is_in_source, pattern) = (each(false, true), each(".*", "other"))
  from = empty_source("s")
  if is_in_source { Fs.files["s/.holecopy-draft"] = [] }
  Fs.files["d/.holecopy-draft"] = [1]

  is_refused = problem.attempt(() => { _ = open("d", from, Exclusions([pattern])) }) is not none
  expect is_refused == (is_in_source and pattern == ".*")
  expect io.exists("d/.holecopy-draft") == is_refused
}

test "a draft doesn't take the place of a file, and is removed when it fails" {
  Fs.files["d/disk"] = [1]
  to = open("d", empty_source("s"))
  expect to.drafting("disk", () => {
    to.new_draft().add([2])
    to.publish("disk", may_replace: false)
  }) fails io.Error { reason: :exists, .. }

  expect io.read("d/disk") == [1] and io.list_names("d") == ["disk"]
}

test "a folder that a killed run made is durable before it's used" {
  from = empty_source("s")  // This syncs the folder above both, so it has to come first.
  file_details.make_folder("d", 0o700, durable: false)
  _ = open("d", from)
  Disk.restart(each(0..9))
  expect io.exists("d")
}
