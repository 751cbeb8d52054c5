import system { FakeDisk }
import ./fakes { FakeKernel }
import ./fixtures {
  Nuisance, empty_source, excluding, file_in, metadata, paths_of, planned, planned_during,
  refreshing, replacing,
}
import ./kernel { Kernel }
import ./layout { Layout }
import ./room
import ./samples { extents_of }
import ./space { Need }

with Kernel = FakeKernel {}, Fs, Disk, FileInfo, FileControl = FakeDisk.new()

test "a plan has every folder before its contents, and each file's holes" {
  Fs.files["s/b/disk"] = [0, 0, 5, 0]
  Fs.files["s/a"] = []
  Kernel.data["b/disk"] = extents_of([(2, 3)]).list
  file_details.make_pipe("s/pipe", 0o600)

  plan = planned()
  expect plan.steps.map(step => step.path) == ["a", "b", "b/disk"]
  expect file_in(plan, "b/disk").layout == Layout.new(4, extents_of([(2, 3)]).list, [])
  expect plan.skipped == ["pipe"] and plan.problems.is_empty()
}

test "every file that can't be read or mapped is a problem" {
  for name in ["a", "b", "c"] { Fs.files["s/{name}"] = [1] }
  file_details.chmod("s/a", 0)
  Kernel.failing = "b"
  expect planned().problems == ["s/a: access is denied", "s/b: can't be mapped: Input/output error"]
}

test "a file that's too long for the destination is a problem" {
  Fs.files["s/a"] = [1, 2]
  Fs.files["s/b"] = [1, 2, 3]
  Kernel.max_length = 2
  expect planned(keeps_holes: each(true, false)).problems == ["d/b: it's too large"]
}

test "whatever a disk takes for the same name, a step only lands on the name that it has" {
  spellings = ["sub/é", "sub/É", "sub/e\u{301}", "SUB/é"]
  (ours, theirs) = (each(spellings), each(spellings))
  Fs.ignores_case = each(false, true)
  Fs.files["s/{ours}"] = [1]
  Fs.files["d/{theirs}"] = [2]

  plan = planned(replacing)
  had = io.walk("d", _ => true).map(entry => entry.name)
  for step in plan.steps { expect (step.existing is not none) == had.has(step.path) }
  expect plan.problems.is_empty() == (ours == theirs or not Fs.ignores_case)
}

// Makes the link s/link, which leads to `name` in the folder d.
fn link_to(name: Str) {
  file_details.make_symlink("only the fake kernel follows this", "s/link")
  Kernel.ends["link"] = kernel.LinkEnd {
    file: kernel.inode_of(metadata("d/{name}")),
    folder: kernel.inode_of(metadata("d")),
    name: copy name.bytes,
  }
}

const leads_to_db = "s/link: it leads to d/db, which this run would replace"

test "a link protects its file under any spelling, but not the file's other names" {
  for path in ["s/db", "d/db"] { Fs.files[path] = [1] }
  file_details.make_hard_link("d/db", "d/last week")
  Fs.ignores_case = true
  name = each("db", "DB", "last week")
  link_to(name)
  expect planned(replacing).problems == if name == "last week" { [] } else { [leads_to_db] }
}

test "a link that can't be followed is only a problem if a file would be replaced" {
  Fs.files["s/db"] = [1]
  file_details.make_symlink("elsewhere", "s/link")
  Kernel.failing = "link"
  expect planned(replacing).problems.is_empty()

  Fs.files["d/db"] = [2]
  expect planned(replacing).problems == ["s/link: can't be followed: Input/output error"]
}

test "digging lowers the estimate, but not for a marked file or a disk without holes" {
  for name in ["dug", "marked"] { Fs.files["s/{name}"] = [1, 0, 0, 0, 1, 0, 0, 0, 0] }
  io.save("s/.holecopy", "dig 1\nallocated marked")
  expect file_in(planned(), "dug").layout == Layout.new(9, extents_of([(0, 5)]).list, [])
  expect file_in(planned(), "marked").layout == Layout.full(9)
  expect file_in(planned(keeps_holes: false), "dug").layout == Layout.full(9)
}

// The fake disk has no mounts, so the destination is opened as if for another source.
test "a folder that's mounted as both the source and the destination is refused" {
  Fs.files["d/a"] = [1]
  to = destination.open("d", empty_source("s"))
  disk = Geometry { block_size: 4, keeps_holes: true }
  expect make(source.open("d"), to, disk, replacing) fails problem.Problem {
    message: "d: it's the source's own folder, by another name",
  }
}

test "the draft's name can't be copied to" {
  Fs.files["s/.holecopy-draft"] = []
  expect planned().problems == ["s/.holecopy-draft: this name is kept for unfinished copies"]
}

type Disturbance = written | cut | replaced | removed

fn Disturbance.apply(self, path: Path) {
  match self {
    :written => io.open_to_write(path).write_at(0, [9])
    :cut => io.open_to_write(path).resize(0)
    :replaced => io.save(path, [1])
    :removed => io.remove(path)
  }
}

test "a file that changes in any way is busy, and needs no room" {
  Fs.files["s/a"] = [1]
  Fs.files["d/other"] = [1]
  Kernel.failing = each("", "a")
  disturbance = each(Disturbance.all)
  plan = planned_during(() => disturbance.apply("s/a"))
  expect plan.busy == ["a"] and plan.problems.is_empty() and plan.steps.is_empty()
  expect room.need(plan) == Need { bytes: 0, inodes: 0 }
}

test "a file that's gone by its turn is busy" {
  for name in ["a", "b"] { Fs.files["s/{name}"] = [1] }
  plan = planned_during(() => io.remove("s/b"))
  expect plan.busy == ["b"] and plan.problems.is_empty()
  expect plan.steps.map(step => step.path) == ["a"]
}

test "a policy file that changes is a problem, even if it's excluded" {
  Fs.files["s/sub/.holecopy"] = copy "keep".bytes
  disturbance = each(Disturbance.all)
  plan =
    planned_during(excluding([each("nothing", ".*")]), () => disturbance.apply("s/sub/.holecopy"))
  expect plan.problems == ["s/sub/.holecopy: it has changed since it was read"]
  expect plan.busy.is_empty()
}

test "a link that's busy still protects its file" {
  for path in ["s/db", "d/db"] { Fs.files[path] = [1] }
  link_to("db")

  // It's gone when its turn comes, and the fake kernel finds it again, as if it had been remade.
  plan = planned_during(replacing, () => io.remove("s/link"))
  expect plan.busy == ["link"] and plan.problems == [leads_to_db]
}

fn Plan.standings(self) -> List<Text> { @steps.map(step => "{step.standing().name} {step.path}") }

test "a link is only current if it's a link with the same target" {
  Fs.files["d/file"] = [1]
  io.make_folders("s")
  for name in ["file", "moved", "new", "same"] { file_details.make_symlink("x", "s/{name}") }
  file_details.make_symlink("y", "d/moved")
  file_details.make_symlink("x", "d/same")
  expect planned(refreshing).standings()
    == ["changed file", "changed moved", "new new", "current same"]
}

test "a copy with holes isn't current if either side marks it, or its folder is filled" {
  for path in ["s/a", "d/a"] { Fs.files[path] = [0] }
  Kernel.data["a"] = []
  expect planned(refreshing).standings() == ["current a"]

  (path, line) = each(("s", "allocated a"), ("d", "allocated a"), ("s", "fill"))
  io.save("./{path}/.holecopy", line)
  expect planned(refreshing).standings().last() == "holes a"
}

test "a file that changes is busy, even if its copy looked current" {
  for path in ["s/a", "d/a"] { Fs.files[path] = [1] }
  plan = planned_during(refreshing, () => Disturbance.written.apply("s/a"))
  expect plan.busy == ["a"] and plan.steps.is_empty()
}

test "a file that's open for writing is busy, unless the system can't tell" {
  for path in ["s/a", "d/a"] { Fs.files[path] = [1] }
  _writer = io.open_to_write("s/a")
  plan = planned(refreshing)
  expect plan.busy == ["a"] and plan.steps.is_empty() and plan.problems.is_empty()

  FileInfo.has_writer_in.answer_next(:unknown)
  expect planned(refreshing).standings() == ["current a"]
}

// A write in the tick of the last change leaves the times alone.
test "a writer is looked for after the wait for changes to show" {
  Fs.files["s/a"] = [1]
  plan = planned_during(() => {
    _writer = io.open_to_write("s/a")
    _ = tasks.sleep(10s)
  })

  expect plan.busy == ["a"]
}

test "a name is excluded at any depth and counts once, as does a folder with all that it holds" {
  for path in ["a", "a.lck", "vm.lck/owner", "vm.lck/in.lck", "sub/b.lck", "sub/s"] {
    Fs.files["s/{path}"] = [1]
  }

  plan = planned(excluding(["*.lck", "vm*", "sub*s", "d"]))
  expect paths_of(plan) == ["a", "sub", "sub/s"] and plan.excluded == 3
  expect planned(excluding(["s"])).excluded == 1 and planned(excluding(["*"])).excluded == 4
}

test "what's excluded takes no room and is no problem, whatever either side has there" {
  Kernel.max_length = 1
  Fs.files["d/other"] = [1]
  io.make_folders("s")
  each(Nuisance.all).make_at("s/x")
  if each(true, false) { each(Nuisance.all).make_at("d/x") }

  plan = planned(excluding(["x"], may_replace: each(false, true)))
  expect plan.excluded == 1 and room.need(plan) == Need { bytes: 0, inodes: 0 }
  expect plan.steps.is_empty() and plan.problems + plan.skipped + plan.busy == []
}

test "an excluded file that changes isn't busy" {
  for name in ["a", "b"] { Fs.files["s/{name}"] = [1] }
  (name, disturbance) = (each("a", "b"), each(Disturbance.all))
  plan = planned_during(excluding([name]), () => disturbance.apply("s/{name}"))
  expect plan.busy + plan.problems == [] and plan.steps.size == 1 and plan.excluded == 1
}

test "on a disk that ignores case, nothing lands on an excluded name" {
  Fs.files["s/CACHE"] = [1]
  Fs.files["d/cache"] = [2]
  Fs.ignores_case = true
  expect planned(excluding(["cache"], may_replace: true)).problems
    == ["d/CACHE: the destination has this name with another spelling, and can't hold both"]
}
