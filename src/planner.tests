import system { FakeDisk }
import ./fakes { FakeKernel }
import ./fixtures {
  empty_source, excluding, metadata, planned, planned_during, refreshing, replacing,
}
import ./file_work { FileWork }
import ./kernel { Kernel }
import ./layout { Layout }
import ./room
import ./samples { extents_of }
import ./space { Need }

with Kernel = FakeKernel {}, Fs, Disk, FileInfo, FileControl = FakeDisk.new()

// What one of the fake disk's folders may grow by, when it has a name and gets another.
const growth = 4096 + 2 * 4

fn Plan.file(self, path: Str) -> FileWork {
  :file(work, _) = (@steps.first_where(step => step.path == path) else panic("no such step")).work
    else panic("not a file")
  work
}

test "a plan has every folder before its contents, and each file's holes" {
  Fs.files["s/b/disk"] = [0, 0, 5, 0]
  Fs.files["s/a"] = []
  Kernel.data["b/disk"] = extents_of([(2, 3)]).list
  file_details.make_pipe("s/pipe", 0o600)

  plan = planned()
  expect plan.steps.map(step => step.path) == ["a", "b", "b/disk"]
  expect plan.file("b/disk").layout == Layout.new(4, extents_of([(2, 3)]).list, [])
  expect plan.skipped == ["pipe"] and plan.problems.is_empty()
}

test "every file that can't be read or mapped is a problem" {
  for name in ["a", "b", "c"] { Fs.files["s/{name}"] = [1] }
  file_details.chmod("s/a", 0)
  Kernel.failing = "b"
  expect planned().problems == ["s/a: access is denied", "s/b: can't be mapped: Input/output error"]
}

test "a destination without holes needs room for every byte" {
  Fs.files["s/disk"] = List.filled(1000, u8(0))
  Kernel.data["disk"] = []
  expect room.need(planned()) == Need { bytes: 512, inodes: 1 }
  expect room.need(planned(keeps_holes: false)) == Need { bytes: 1512, inodes: 1 }
}

test "a destination without holes needs full lengths when it has some of the names too" {
  for path in ["s/sub/a", "s/sub/b"] { Fs.files[path] = List.filled(1000, u8(0)) }
  for path in ["sub/a", "sub/b"] { Kernel.data[path] = [] }
  io.make_folders("d/sub")
  expect room.need(planned(keeps_holes: false)).bytes == 516 + 2 * 1512

  // The last step's old file is still there while its replacement is written.
  Fs.files["d/sub/b"] = List.filled(512, u8(1))
  expect room.need(planned(replacing, keeps_holes: false)).bytes == growth + 516 + 2 * 1512
  Fs.files["d/sub/a"] = List.filled(512, u8(1))
  expect room.need(planned(replacing, keeps_holes: false)).bytes == 516 + 2 * 1512 - 512
}

test "a file that's too long for the destination is a problem" {
  Fs.files["s/a"] = [1, 2]
  Fs.files["s/b"] = [1, 2, 3]
  Kernel.max_length = 2
  expect planned(keeps_holes: each(true, false)).problems == ["d/b: it's too large"]
}

test "the nearest policy applies, and a mark applies to one file" {
  for path in ["a", "m", "full/a", "full/in/a", "full/kept/a", "full/kept/m", "other/m"] {
    Fs.files["s/{path}"] = [0]
    Kernel.data[path] = []
  }

  io.save("s/.holecopy", "allocated m")
  io.save("s/full/.holecopy", "fill")
  io.save("s/full/kept/.holecopy", "keep\nallocated m")

  plan = planned()
  for path in ["m", "full/a", "full/in/a", "full/kept/m"] {
    expect plan.file(path).layout == Layout.full(1)
  }

  for path in ["a", "full/kept/a", "other/m"] {
    expect plan.file(path).layout == Layout.new(1, [], [])
  }
}

test "a mark in the destination counts, whatever the source's policy is" {
  for path in ["db", "new", "other", "sub/db"] { Fs.files["s/in/{path}"] = [0] }
  if each(true, false) { io.save("s/.holecopy", "dig") }
  Fs.files["d/in/db"] = [1]
  io.save("d/in/.holecopy", "fill\nallocated db\nallocated new\nallocated sub\nallocated gone")

  plan = planned(replacing)
  expect plan.problems.is_empty()
  expect plan.file("in/db").policy == :fill and plan.file("in/new").policy == :fill
  expect plan.file("in/other").policy != :fill and plan.file("in/sub/db").policy != :fill
}

test "a policy file is only replaced if the names that are copied keep their marks" {
  for name in ["a", "b"] { Fs.files["s/sub/{name}"] = [0] }
  Fs.files["d/sub/.holecopy"] = copy "allocated a\nallocated b\nallocated gone".bytes
  io.save("s/sub/.holecopy", "allocated a")
  expect planned(replacing).problems
    == ["d/sub/.holecopy: b would lose its mark. Mark it in the source too, or unmark it here"]

  io.save("s/sub/.holecopy", "allocated b\nallocated a")
  expect planned(replacing).problems.is_empty()
}

test "on a disk that ignores case, a marked file isn't replaced under another spelling" {
  Fs.ignores_case = true
  Fs.files["s/db"] = [0]
  Fs.files["d/DB"] = [1]
  io.save("d/.holecopy", "allocated DB")
  expect planned(replacing).problems
    == ["d/db: the destination has this name with another spelling, and can't hold both"]
}

test "whatever a disk takes for the same name, a step only lands on the name that it has" {
  spellings = ["sub/é", "sub/É", "sub/e\u{301}", "SUB/é"]
  (ours, theirs) = (each(spellings), each(spellings))
  Fs.ignores_case = each(false, true)
  Fs.files["s/{ours}"] = [1]
  Fs.files["d/{theirs}"] = [2]

  plan = planned(replacing)
  had = io.walk("d", _ => true).map(entry => entry.name)
  for step in plan.steps { expect (step.existing is not none) == had.has(step.path) }
  expect plan.problems.is_empty() == (ours == theirs or not Fs.ignores_case)
}

test "a link doesn't replace a marked file" {
  io.make_folders("s/sub")
  file_details.make_symlink("sparse", "s/sub/db")
  Fs.files["d/sub/db"] = [1]
  expect planned(replacing).problems.is_empty()

  io.save("d/sub/.holecopy", "allocated db")
  expect planned(replacing).problems == ["d/sub/db: it's marked, so a link can't take its place"]
}

// Makes the link s/link, which leads to `name` in the folder d.
fn link_to(name: Str) {
  file_details.make_symlink("only the fake kernel follows this", "s/link")
  Kernel.ends["link"] = kernel.LinkEnd {
    file: kernel.inode_of(metadata("d/{name}")),
    folder: kernel.inode_of(metadata("d")),
    name: copy name.bytes,
  }
}

const leads_to_db = "s/link: it leads to d/db, which this run would replace"

test "a link protects its file under any spelling, but not the file's other names" {
  for path in ["s/db", "d/db"] { Fs.files[path] = [1] }
  file_details.make_hard_link("d/db", "d/last week")
  Fs.ignores_case = true
  name = each("db", "DB", "last week")
  link_to(name)
  expect planned(replacing).problems == if name == "last week" { [] } else { [leads_to_db] }
}

test "a link that can't be followed is only a problem if a file would be replaced" {
  Fs.files["s/db"] = [1]
  file_details.make_symlink("elsewhere", "s/link")
  Kernel.failing = "link"
  expect planned(replacing).problems.is_empty()

  Fs.files["d/db"] = [2]
  expect planned(replacing).problems == ["s/link: can't be followed: Input/output error"]
}

test "a policy file in the destination that might hide a mark is a problem" {
  for folder in ["a", "b"] {
    Fs.files["s/{folder}/db"] = [0]
    Fs.files["d/{folder}/.holecopy"] = copy "alocated db".bytes
  }

  file_details.chmod("d/a/.holecopy", 0)
  expect planned().problems == [
    "d/a/.holecopy: access is denied",
    "d/b/.holecopy: line 1: {policy.Mistake.unknown_line.message}",
  ]
}

test "a mark has to name a file in its own folder" {
  Fs.files["s/sub/disk"] = []
  name = each("dsk", "sub", "sub/disk", "..")
  io.save("s/.holecopy", "allocated {name}")
  expect problem.attempt(() => { _ = planned() })
    == "s/.holecopy: {name} is marked, but isn't a file in this folder"
}

test "a policy file that can't be read or understood is a problem" {
  for folder in ["a", "b"] { Fs.files["s/{folder}/.holecopy"] = copy "fil".bytes }
  file_details.chmod("s/a/.holecopy", 0)
  expect planned().problems == [
    "s/a/.holecopy: access is denied",
    "s/b/.holecopy: line 1: {policy.Mistake.unknown_line.message}",
  ]
}

test "digging lowers the estimate, but not for a marked file or a disk without holes" {
  for name in ["dug", "marked"] { Fs.files["s/{name}"] = [1, 0, 0, 0, 1, 0, 0, 0, 0] }
  io.save("s/.holecopy", "dig 1\nallocated marked")
  expect planned().file("dug").layout == Layout.new(9, extents_of([(0, 5)]).list, [])
  expect planned().file("marked").layout == Layout.full(9)
  expect planned(keeps_holes: false).file("dug").layout == Layout.full(9)
}

test "an old file's room is counted on, unless another name keeps it" {
  for path in ["s/a", "s/b", "d/a"] { Fs.files[path] = List.filled(512, u8(1)) }
  expect room.need(planned(replacing)) == Need { bytes: growth + 1536, inodes: 1 }
  file_details.make_hard_link("d/a", "kept")
  expect room.need(planned(replacing)) == Need { bytes: growth + 2048, inodes: 2 }
}

// The fake disk has no mounts, so the destination is opened as if for another source.
test "a folder that's mounted as both the source and the destination is refused" {
  Fs.files["d/a"] = [1]
  to = destination.open("d", empty_source("s"))
  disk = Geometry { block_size: 4, keeps_holes: true }
  expect make(source.open("d"), to, disk, replacing) fails problem.Problem {
    message: "d: it's the source's own folder, by another name",
  }
}

test "the draft's name can't be copied to" {
  Fs.files["s/.holecopy-draft"] = []
  expect planned().problems == ["s/.holecopy-draft: this name is kept for unfinished copies"]
}

type Disturbance = written | cut | replaced | removed

fn Disturbance.apply(self, path: Path) {
  match self {
    :written => io.open_to_write(path).write_at(0, [9])
    :cut => io.open_to_write(path).resize(0)
    :replaced => io.save(path, [1])
    :removed => io.remove(path)
  }
}

test "a file that changes in any way is busy, and needs no room" {
  Fs.files["s/a"] = [1]
  Fs.files["d/other"] = [1]
  Kernel.failing = each("", "a")
  disturbance = each(Disturbance.all)
  plan = planned_during(() => disturbance.apply("s/a"))
  expect plan.busy == ["a"] and plan.problems.is_empty() and plan.steps.is_empty()
  expect room.need(plan) == Need { bytes: 0, inodes: 0 }
}

test "a file that's gone by its turn is busy" {
  for name in ["a", "b"] { Fs.files["s/{name}"] = [1] }
  plan = planned_during(() => io.remove("s/b"))
  expect plan.busy == ["b"] and plan.problems.is_empty()
  expect plan.steps.map(step => step.path) == ["a"]
}

test "a policy file that changes is a problem, even if it's excluded" {
  Fs.files["s/sub/.holecopy"] = copy "keep".bytes
  disturbance = each(Disturbance.all)
  plan =
    planned_during(excluding([each("nothing", ".*")]), () => disturbance.apply("s/sub/.holecopy"))
  expect plan.problems == ["s/sub/.holecopy: it has changed since it was read"]
  expect plan.busy.is_empty()
}

test "a link that's busy still protects its file" {
  for path in ["s/db", "d/db"] { Fs.files[path] = [1] }
  link_to("db")

  // It's gone when its turn comes, and the fake kernel finds it again, as if it had been remade.
  plan = planned_during(replacing, () => io.remove("s/link"))
  expect plan.busy == ["link"] and plan.problems == [leads_to_db]
}

fn Plan.standings(self) -> List<Text> { @steps.map(step => "{step.standing().name} {step.path}") }

test "what's current takes no room and frees none, and isn't mapped to be dug" {
  for path in ["s/sub/a", "d/sub/a", "s/z", "d/z"] { Fs.files[path] = List.filled(512, u8(1)) }
  for path in ["s/.holecopy", "d/.holecopy"] { Fs.files[path] = copy "dig".bytes }
  file_details.make_symlink("z", "s/link")
  file_details.make_symlink("z", "d/link")
  plan = planned(refreshing)
  expect plan.steps.all(step => step.standing() is :current) and plan.steps.size == 5
  expect room.need(plan) == Need { bytes: 0, inodes: 0 }
    and room.need_if_none_freed(plan) == room.need(plan)
  expect Kernel.map never called

  Fs.files["d/z"] = [1]
  expect room.need(planned(refreshing)) == Need { bytes: 1024, inodes: 1 }
}

test "a link is only current if it's a link with the same target" {
  Fs.files["d/file"] = [1]
  io.make_folders("s")
  for name in ["file", "moved", "new", "same"] { file_details.make_symlink("x", "s/{name}") }
  file_details.make_symlink("y", "d/moved")
  file_details.make_symlink("x", "d/same")
  expect planned(refreshing).standings()
    == ["changed file", "changed moved", "new new", "current same"]
}

test "a copy with holes isn't current if either side marks it, or its folder is filled" {
  for path in ["s/a", "d/a"] { Fs.files[path] = [0] }
  Kernel.data["a"] = []
  expect planned(refreshing).standings() == ["current a"]

  (path, line) = each(("s", "allocated a"), ("d", "allocated a"), ("s", "fill"))
  io.save("./{path}/.holecopy", line)
  expect planned(refreshing).standings().last() == "holes a"
}

test "a file that changes is busy, even if its copy looked current" {
  for path in ["s/a", "d/a"] { Fs.files[path] = [1] }
  plan = planned_during(refreshing, () => Disturbance.written.apply("s/a"))
  expect plan.busy == ["a"] and plan.steps.is_empty()
}

test "a file that's open for writing is busy, unless the system can't tell" {
  for path in ["s/a", "d/a"] { Fs.files[path] = [1] }
  _writer = io.open_to_write("s/a")
  plan = planned(refreshing)
  expect plan.busy == ["a"] and plan.steps.is_empty() and plan.problems.is_empty()

  FileInfo.has_writer_in.answer_next(:unknown)
  expect planned(refreshing).standings() == ["current a"]
}

// A write in the tick of the last change leaves the times alone.
test "a writer is looked for after the wait for changes to show" {
  Fs.files["s/a"] = [1]
  plan = planned_during(() => {
    _writer = io.open_to_write("s/a")
    _ = tasks.sleep(10s)
  })

  expect plan.busy == ["a"]
}

fn Plan.paths(self) -> List<Text> { @steps.map(step => step.path) }

test "a name is excluded at any depth and counts once, as does a folder with all that it holds" {
  for path in ["a", "a.lck", "vm.lck/owner", "vm.lck/in.lck", "sub/b.lck", "sub/s"] {
    Fs.files["s/{path}"] = [1]
  }

  plan = planned(excluding(["*.lck", "vm*", "sub*s", "d"]))
  expect plan.paths() == ["a", "sub", "sub/s"] and plan.excluded == 3
  expect planned(excluding(["s"])).excluded == 1 and planned(excluding(["*"])).excluded == 4
}

type Nuisance = unreadable_file | unreadable_folder | bad_policy | too_long | link | pipe

fn Nuisance.make_at(self, path: Path) {
  match self {
    :unreadable_file | :too_long => io.save(path, [1, 2])
    :unreadable_folder | :bad_policy => io.make_folders(path)
    :link => file_details.make_symlink("a", path)
    :pipe => file_details.make_pipe(path, 0o600)
  }

  if self is :unreadable_file | :unreadable_folder { file_details.chmod(path, 0) }
  if self is :bad_policy { io.save("{path}/.holecopy", "fil") }
}

test "what's excluded takes no room and is no problem, whatever either side has there" {
  Kernel.max_length = 1
  Fs.files["d/other"] = [1]
  io.make_folders("s")
  each(Nuisance.all).make_at("s/x")
  if each(true, false) { each(Nuisance.all).make_at("d/x") }

  plan = planned(excluding(["x"], may_replace: each(false, true)))
  expect plan.excluded == 1 and room.need(plan) == Need { bytes: 0, inodes: 0 }
  expect plan.steps.is_empty() and plan.problems + plan.skipped + plan.busy == []
}

test "an excluded file that changes isn't busy" {
  for name in ["a", "b"] { Fs.files["s/{name}"] = [1] }
  (name, disturbance) = (each("a", "b"), each(Disturbance.all))
  plan = planned_during(excluding([name]), () => disturbance.apply("s/{name}"))
  expect plan.busy + plan.problems == [] and plan.steps.size == 1 and plan.excluded == 1
}

test "a mark may name anything that a pattern matches, even if it's missing" {
  Fs.files["s/.holecopy"] = copy "allocated x".bytes
  expect problem.attempt(() => { _ = planned(excluding(["y*"])) })
    == "s/.holecopy: x is marked, but isn't a file in this folder"

  is_there = each(false, true)
  if is_there { each(Nuisance.all).make_at("s/x") }
  plan = planned(excluding([each("x", "x*")]))
  expect plan.paths() == [".holecopy"] and plan.excluded == if is_there { 1 } else { 0 }
}

test "no pattern excuses a mark that could never be a name" {
  name = each("./a", "sub/a", ".", "..")
  Fs.files["s/.holecopy"] = copy "allocated {name}".bytes
  expect problem.attempt(() => { _ = planned(excluding(["*"])) })
    == "s/.holecopy: {name} is marked, but isn't a file in this folder"
}

test "an excluded name doesn't lose the mark that the destination has for it" {
  Fs.files["s/sub/.holecopy"] = copy "dig".bytes
  for path in ["s/sub/db", "d/sub/db"] { Fs.files[path] = [0] }
  io.save("d/sub/.holecopy", "allocated db")
  expect planned(excluding(["db"], may_replace: true)).problems
    == ["d/sub/.holecopy: db would lose its mark. Mark it in the source too, or unmark it here"]
}

test "on a disk that ignores case, nothing lands on an excluded name" {
  Fs.files["s/CACHE"] = [1]
  Fs.files["d/cache"] = [2]
  Fs.ignores_case = true
  expect planned(excluding(["cache"], may_replace: true)).problems
    == ["d/CACHE: the destination has this name with another spelling, and can't hold both"]
}

test "an excluded policy file isn't copied, so the destination's keeps its marks" {
  for name in ["ours", "theirs", "other"] { Fs.files["s/sub/{name}"] = [0] }
  io.make_folders("d/sub")
  io.save("s/sub/.holecopy", "dig 8\n allocated ours ")
  io.save("d/sub/.holecopy", "keep\nallocated theirs")

  plan = planned(excluding([".*"], may_replace: each(false, true)))
  expect plan.problems.is_empty() and plan.excluded == 1
  expect plan.paths() == ["sub", "sub/other", "sub/ours", "sub/theirs"]
  expect plan.file("sub/ours").policy == :fill and plan.file("sub/theirs").policy == :fill
  expect plan.file("sub/other").policy == :dig(8)
}

// All that a plan says, apart from the policy files' own steps.
fn Plan.verdict(self) -> List<Text> {
  if not @problems.is_empty() { return @problems }

  @steps.filter_map(step => {
    :file(work, _) = step.work else return none
    if step.path.ends_with(policy.file_name) { none } else { "{work.policy} {step.path}" }
  })
}

fn verdict_without(patterns: [Text]) -> List<Text> {
  planned(excluding(patterns, may_replace: true)).verdict()
}

table Line     | words: Str {
  keeps        | "keep"
  digs         | "dig 8"
  fills        | "fill"
  marks        | "allocated a"
  misspelled   | "alocated a"
  commented    | "allocated a # main"
  names_a_path | "allocated ./a"
}

type Lines = List<Line> where it.size <= 2

test "excluding the policy files changes no file's policy, and no problem" (
  outer: Lines?,
  inner: Lines?,
) {
  for path in ["a", "b", "in/a", "in/b"] { Fs.files["s/sub/{path}"] = [0] }
  for (folder, given) in [("s/sub", outer), ("s/sub/in", inner)] {
    lines = given else continue
    Fs.files["{folder}/.holecopy"] = lines.map(line => line.words).join("\n").into_bytes()
  }

  expect verdict_without([each(".*", ".holecopy")]) == verdict_without([])
}

test "a policy file that's a problem on either side is the same problem if it's excluded" {
  for path in ["s/sub/.holecopy", "s/sub/db", "d/sub/.holecopy"] { Fs.files[path] = [] }
  (side, others) = (each("s", "d"), each("nothing", "db"))
  io.remove("./{side}/sub/.holecopy")
  each(Nuisance.all).make_at("./{side}/sub/.holecopy")

  problems = planned(excluding([".*", others])).problems
  expect problems.size == 1 and problems[0].starts_with("{side}/sub/.holecopy: ")
  expect problems == verdict_without([others])
}

test "a policy file that may be half written is a problem, even if it's excluded" {
  Fs.files["s/sub/.holecopy"] = []
  _writer = io.open_to_write("s/sub/.holecopy")
  expect verdict_without([each(".*", "nothing")])
    == ["s/sub/.holecopy: a program has it open for writing"]
}
