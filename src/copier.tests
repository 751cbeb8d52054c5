import sim
import system { FakeDisk }
import unix
import ./fakes { FakeKernel }
import ./fixtures { metadata, refreshing, replacing }
import ./kernel { Kernel }
import ./planner
import ./samples
import ./space { Geometry }
import ./standing { Standing }

with Kernel = FakeKernel {}, Fs, Disk, FileInfo, FileControl = FakeDisk.new()

// Copies s to d, and calls `meanwhile` between the plan and the copy.
fn copy_tree<E>(request: plan.Request = plan.Request {}, meanwhile: fn() fails E) -> Outcome {
  from = source.open("s")
  to = destination.open("d", from)
  planned = planner.make(from, to, Geometry { block_size: 4, keeps_holes: true }, request)
  if not planned.problems.is_empty() { return Outcome { failures: planned.problems } }

  meanwhile()
  run(from, to, planned)
}

test "a file that has changed since the plan isn't copied, and the others are" {
  for name in ["a", "b"] { Fs.files["s/{name}"] = [1, 0] }
  outcome = copy_tree(() => io.open_to_write("s/a").write_at(1, [2]))
  expect outcome.failures == [io.error("s/a", :changed).unquoted()]
  expect io.list_names("d") == ["b"]
}

test "a name that's been taken since the plan isn't replaced" {
  for name in ["a", "b"] { Fs.files["s/{name}"] = [1] }
  outcome = copy_tree(plan.Request { may_replace: each(false, true) }, () => io.save("d/a", [2]))
  expect outcome.failures == [io.error("d/a", :exists).unquoted()]
  expect io.read("d/a") == [2] and io.list_names("d") == ["a", "b"]
}

// The fake disk ignores case on both sides, so this copies links, which the plan has already read.
test "on a disk that ignores case, one copy doesn't replace another" {
  io.make_folders("s")
  file_details.make_symlink("first", "s/DB")
  file_details.make_symlink("second", "s/db")
  outcome = copy_tree(replacing, () => { Fs.ignores_case = true })
  expect outcome.failures == [io.error("d/db", :exists).unquoted()]
  expect file_details.link_target("d/DB") == "first".bytes
}

test "on a disk that ignores case, two folders merge" {
  for folder in ["VM", "vm"] {
    io.make_folders("s/{folder}")
    file_details.make_symlink("x", "s/{folder}/in {folder.bytes[0]}")
  }

  expect copy_tree(() => { Fs.ignores_case = true }).failures.is_empty()
  expect io.list_names("d") == ["VM"] and io.list_names("d/VM").size == 2
}

test "a disk that fills up gets no half file, and the failure names the real one" {
  Fs.files["s/a"] = List.filled(100, u8(1))
  outcome = copy_tree(() => { Fs.free_bytes = 50 })
  expect outcome.failures == ["d/a: the disk is full"]
  expect io.list_names("d").is_empty()
}

test "a marked file isn't kept if the disk makes holes in it" {
  Fs.files["s/disk"] = [1, 0]
  io.save("s/.holecopy", "allocated disk")
  Kernel.data[destination.draft_name] = samples.extents_of([(0, 1)]).list
  expect copy_tree(() => {}).failures
    == ["d/disk: it has to be fully allocated, but the disk left holes in it"]
  expect io.list_names("d") == [".holecopy"]
}

test "files and folders keep their owners, permissions and times" {
  Fs.files["s/shared/disk"] = [1]
  then = system.FileTime.from_seconds(1_000_000, 5)
  top = io.Folder.open_to_edit("s")
  file_details.set_metadata(top, "shared/disk", mode: 0o4640, modified: then, user: 7, group: 8)
  file_details.set_metadata(top, "shared", mode: 0o1577, modified: then)
  file_details.set_metadata(top, mode: 0o750)

  outcome = copy_tree(() => {})
  expect outcome.failures.is_empty() and outcome.inexact.is_empty()
  expect metadata("d/shared/disk") is Metadata { mode: 0o640, user: 7, group: 8, .. }
  expect metadata("d/shared").mode == 0o1777 and metadata("d").mode == 0o750
  expect metadata("d/shared/disk").modified == then and metadata("d/shared").modified == then
}

test "a file from a private folder is never open to others at the top of the destination" {
  Fs.files["s/private/disk"] = [1]
  file_details.chmod("s/private/disk", 0o666)
  file_details.chmod("s/private", 0o700)
  io.make_folders("d")

  // The snapshot is what another user would find, just before one of the copy's changes.
  changes = each(0..20)
  expect copy_tree(() => { Fs.snapshot_at = changes }).failures.is_empty()
  expect metadata("d/private/disk").mode == 0o666 and metadata("d/private").mode == 0o700
  if not Fs.has_snapshot() { return }

  with Fs, Disk, FileInfo, FileControl = Fs.at_snapshot() {
    for name in io.list_names("d") { expect (metadata("d/{name}").mode & 0o077) == 0 }
  }
}

test "a folder that was there keeps its own permissions" {
  Fs.files["s/sub/disk"] = [1]
  io.make_private_folders("d/sub")
  expect copy_tree(() => {}).failures.is_empty()
  expect metadata("d").mode == 0o700 and metadata("d/sub").mode == 0o700
}

test "a file whose group can't be kept is copied, and isn't opened to another group" {
  Fs.files["s/disk"] = [1]
  file_details.set_metadata(io.Folder.open_to_edit("s"), "disk", mode: 0o640, user: 7, group: 8)
  Fs.user = 7
  outcome = copy_tree(() => {})
  expect outcome.failures.is_empty() and outcome.inexact.has("disk")
  expect io.read("d/disk") == [1] and metadata("d/disk").mode == 0o600
}

test "a disk with no permissions of its own, such as exFAT, gets its files" {
  Fs.files["s/sub/disk"] = [1]
  Fs.fixed_mode = 0o777
  expect copy_tree(() => {}).failures.is_empty()
  expect io.read("d/sub/disk") == [1]
}

test "a link is copied as a link, and not followed" {
  Fs.files["s/disk"] = [1]
  file_details.make_symlink("../outside", "s/link")
  expect copy_tree(() => {}).failures.is_empty()
  expect file_details.link_target("d/link") == "../outside".bytes
}

test "a link that's planted in the destination doesn't lead the copy elsewhere" {
  Fs.files["s/sub/disk"] = [1]
  io.make_folders("outside")
  expect not copy_tree(() => file_details.make_symlink("../outside", "d/sub")).failures.is_empty()
  expect io.list_names("outside").is_empty()
}

const sparse_bytes: List<u8> = [0, 0, 1, 0, 0, 0, 0, 0, 0, 2, 0, 0, 0, 0, 0, 0]
const sparse_paths: List<Text> = ["a", "sub/b"]

fn is_missing_or_whole(path: Str) -> Bool {
  Fs.files.get("d/{path}") is none or Fs.files.get("d/{path}") == Fs.files.get("s/{path}")
}

test "through crashes and disk faults, a sparse copy is missing or whole, and success is durable" {
  for path in sparse_paths {
    Fs.files["s/{path}"] = sparse_bytes
    Kernel.data[path] = samples.extents_of([(0, 12)]).list
  }

  request = plan.Request { policy: each(:keep, :dig(4)), may_replace: true }
  always(
    () => sparse_paths.all(path => is_missing_or_whole(path)),
    () => {
      succeeded = simulate(() => sim.with_crashes(() => {
        copy_tree(request, () => {}).failures.is_empty() catch _ { false }
      }))

      Disk.restart(Sim.below(9))
      if succeeded { expect sparse_paths.all(path => Fs.files.has("d/{path}")) }
    },
  )
}

fn Outcome.standings(self) -> List<Standing> { @done.map(item => item.standing) }

test "a current file gets the source's permissions and owner, and isn't written" {
  for path in ["s/a", "d/a"] { Fs.files[path] = [1] }
  file_details.set_metadata(io.Folder.open_to_edit("s"), "a", mode: 0o4440, user: 7, group: 8)
  file_details.chmod("d/a", each(0, 0o400, 0o4777))
  inode = metadata("d/a").inode
  outcome = copy_tree(refreshing, () => {})
  expect outcome.failures.is_empty() and outcome.inexact.is_empty()
  expect outcome.standings() == [:current]
  expect metadata("d/a") is Metadata { mode: 0o440, user: 7, group: 8, .. }
  expect metadata("d/a").inode == inode and Disk.write_at never called
}

test "a current file whose group can't be kept isn't left open to another group" {
  for path in ["s/a", "d/a"] { Fs.files[path] = [1] }
  file_details.set_metadata(io.Folder.open_to_edit("s"), "a", mode: 0o640, user: 7, group: 8)
  file_details.chown("d/a", 7, 0)
  Fs.user = 7
  outcome = copy_tree(refreshing, () => {})
  expect outcome.failures.is_empty() and outcome.inexact.has("a")
  expect outcome.standings() == [:current] and metadata("d/a").mode == 0o600
}

test "a file isn't passed over if either side has changed since the plan" {
  for path in ["s/a", "d/a"] { Fs.files[path] = [1] }
  side = each("s", "d")
  outcome = copy_tree(refreshing, () => io.open_to_write("./{side}/a").write_at(0, [2]))
  expect outcome.failures == ["{side}/a: it has changed since it was read"]
  expect outcome.done.is_empty() and metadata("s/a").modified != metadata("d/a").modified
}

test "a link is passed over only if its copy hasn't changed since the plan" {
  for side in ["s", "d"] {
    io.make_folders("./{side}")
    file_details.make_symlink("x", "./{side}/a")
  }

  expect copy_tree(refreshing, () => {}).failures.is_empty()
    and FileControl.any_link_in never called
  expect copy_tree(refreshing, () => io.remove("d/a")).failures
    == ["d/a: it has changed since it was read"]
}

test "a copy that has got another name since the plan isn't altered" {
  for path in ["s/a", "d/a"] { Fs.files[path] = [1] }
  file_details.chmod("s/a", 0o600)
  outcome = copy_tree(refreshing, () => file_details.make_hard_link("d/a", "last week"))
  expect outcome.failures.size == 1 and metadata("last week").mode == 0o644
}

test "a copy stays current when this run replaces its other name" {
  Fs.files["s/a"] = [2, 2]
  for path in ["s/b", "d/b"] { Fs.files[path] = [1] }
  file_details.make_hard_link("d/b", "d/a")
  outcome = copy_tree(refreshing, () => {})
  expect outcome.failures.is_empty() and outcome.standings() == [:changed, :current]
  expect io.read("d/a") == [2, 2] and io.read("d/b") == [1]
}

const by_content = plan.Request { may_replace: true, refresh: :contents }

test "a file that's current by its bytes gets the source's time" {
  for path in ["s/a", "d/a"] { Fs.files[path] = [1] }
  then = system.FileTime.from_seconds(1_000_000, 5)
  file_details.set_times("s/a", then, then)
  expect copy_tree(by_content, () => {}).standings() == [:current]
  expect metadata("d/a").modified == then
}

test "a copy that's written after it was compared isn't current, even with its time put back" {
  for path in ["s/a", "d/a"] { Fs.files[path] = [1] }
  then = metadata("d/a").modified
  outcome = copy_tree(by_content, () => {
    io.open_to_write("d/a").write_at(0, [2])
    file_details.set_times("d/a", then, then)
  })

  expect outcome.failures == ["d/a: it has changed since it was read"]
}

test "through crashes and disk faults, a refresh by content only succeeds with the source's bytes" {
  for path in ["s/a", "s/b", "d/a"] { Fs.files[path] = [1, 0] }
  Fs.files["d/b"] = [1, 2]
  file_details.chmod("s/a", 0o640)
  succeeded = simulate(() => sim.with_crashes(() => {
    copy_tree(by_content, () => {}).failures.is_empty() catch _ { false }
  }))

  expect io.read("d/a") == [1, 0]
  if succeeded {
    expect io.read("d/b") == [1, 0] and metadata("d/a").mode == 0o640
  }
}

// Another user makes a private folder at `path` below d, with a file that s has too.
fn intrude(path: Str) {
  top = io.Folder.open_to_edit("d")
  top.make_folders(path, mode: 0o700)
  top.save("{path}/a", "secret", mode: 0o600)
  for each in [path, "{path}/a"] { file_details.set_metadata(top, each, user: 1002) }
}

test "a folder that someone makes after the plan isn't given away" {
  for path in ["s/vm/disk", "s/z"] { Fs.files[path] = [1] }
  file_details.set_metadata(io.Folder.open_to_edit("s"), "vm", mode: 0o755, user: 1001)
  outcome = copy_tree(() => intrude("vm"))
  expect metadata("d/vm") is Metadata { mode: 0o700, user: 1002, .. }
  expect io.list_names("d/vm") == ["a"] and io.read("d/z") == [1]
  expect outcome.failures == ["d/vm: someone else has made it since the plan, so it's left alone"]
}

// What could show that a run had touched the folder, or anything in it.
fn state_of(path: Str) -> List<(Text, Int, Int, Int, system.FileTime)> {
  top = io.Folder.open_to_read("d")
  paths = [copy path] + top.subfolder(path).walk("", _ => true).map(entry => "{path}/{entry.name}")
  paths.map(each => {
    found = file_details.metadata_in(top, each) else panic("it's missing")
    (each, found.inode, found.user, found.mode, found.changed)
  })
}

test "whatever the plan found there, someone else's folder is left alone and the rest go on" {
  files = ["a", "vm/a", "vm/in/a", "vm/in/deep/a", "vm/z", "vm2/a", "z"]
  for path in files { Fs.files["s/{path}"] = [1] }
  file_details.make_symlink("a", "s/vm/in/link")
  request = each(plan.Request {}, replacing, refreshing, by_content)
  (taken, earlier) = (each("vm", "vm/in", "vm/in/deep", "vm/z"), each("none", "folders", "copy"))
  if earlier == "folders" { io.make_folders("d/vm/in/deep") }
  if earlier == "copy" and request.may_replace {
    _ = copy_tree(() => {})
  }

  if taken.contains("/") { io.make_folders("d/vm") }
  if taken == "vm/in/deep" { io.make_folders("d/vm/in") }

  var before = List<(Text, Int, Int, Int, system.FileTime)>()
  outcome = copy_tree(request, () => {
    io.Folder.open_to_edit("d").remove_tree(taken)
    intrude(taken)
    before = state_of(taken)
    _ = tasks.sleep(1s)
  })

  expect state_of(taken) == before
  expect outcome.failures.size == 1 and outcome.failures[0].starts_with("d/{taken}: ")
  for path in files {
    if not "{path}/".starts_with("{taken}/") { expect Fs.files.get("d/{path}") == [1] }
  }
}

test "a folder that's been removed since the plan is made again" {
  Fs.files["s/vm/a"] = [1]
  io.make_folders("d/vm")
  expect copy_tree(refreshing, () => io.remove("d/vm")).failures.is_empty()
  expect io.read("d/vm/a") == [1]
}

test "a folder's number may change on a disk that counts no inodes" {
  Fs.files["s/vm/a"] = [1]
  io.make_folders("d/vm")
  files = each(0, 1000)
  FileInfo.disk_space.answer_next(:ok(unix.DiskSpace {
    total: 0,
    free: 0,
    available: 0,
    files,
    files_free: files,
  }))

  // The fake disk has no times of birth, so only its number tells this folder from the first.
  outcome = copy_tree(() => {
    io.rename("d/vm", "elsewhere")
    io.make_folders("d/vm")
  })

  expect outcome.failures.is_empty() == (files == 0)
}
