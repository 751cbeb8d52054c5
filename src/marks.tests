import io
import system { FakeDisk }
import ./fakes { FakeKernel }
import ./fixtures { Nuisance, excluding, file_in, paths_of, planned, replacing }
import ./kernel { Kernel }
import ./layout { Layout }
import ./plan { Plan }

with Kernel = FakeKernel {}, Fs, Disk, FileInfo, FileControl = FakeDisk.new()

test "the nearest policy applies, and a mark applies to one file" {
  for path in ["a", "m", "full/a", "full/in/a", "full/kept/a", "full/kept/m", "other/m"] {
    Fs.files["s/{path}"] = [0]
    Kernel.data[path] = []
  }

  io.save("s/.holecopy", "allocated m")
  io.save("s/full/.holecopy", "fill")
  io.save("s/full/kept/.holecopy", "keep\nallocated m")

  plan = planned()
  for path in ["m", "full/a", "full/in/a", "full/kept/m"] {
    expect file_in(plan, path).layout == Layout.full(1)
  }

  for path in ["a", "full/kept/a", "other/m"] {
    expect file_in(plan, path).layout == Layout.new(1, [], [])
  }
}

test "a mark in the destination counts, whatever the source's policy is" {
  for path in ["db", "new", "other", "sub/db"] { Fs.files["s/in/{path}"] = [0] }
  if each(true, false) { io.save("s/.holecopy", "dig") }
  Fs.files["d/in/db"] = [1]
  io.save("d/in/.holecopy", "fill\nallocated db\nallocated new\nallocated sub\nallocated gone")

  plan = planned(replacing)
  expect plan.problems.is_empty()
  expect file_in(plan, "in/db").policy == :fill and file_in(plan, "in/new").policy == :fill
  expect file_in(plan, "in/other").policy != :fill and file_in(plan, "in/sub/db").policy != :fill
}

test "a policy file is only replaced if the names that are copied keep their marks" {
  for name in ["a", "b"] { Fs.files["s/sub/{name}"] = [0] }
  Fs.files["d/sub/.holecopy"] = copy "allocated a\nallocated b\nallocated gone".bytes
  io.save("s/sub/.holecopy", "allocated a")
  expect planned(replacing).problems
    == ["d/sub/.holecopy: b would lose its mark. Mark it in the source too, or unmark it here"]

  io.save("s/sub/.holecopy", "allocated b\nallocated a")
  expect planned(replacing).problems.is_empty()
}

test "on a disk that ignores case, a marked file isn't replaced under another spelling" {
  Fs.ignores_case = true
  Fs.files["s/db"] = [0]
  Fs.files["d/DB"] = [1]
  io.save("d/.holecopy", "allocated DB")
  expect planned(replacing).problems
    == ["d/db: the destination has this name with another spelling, and can't hold both"]
}

test "a link doesn't replace a marked file" {
  io.make_folders("s/sub")
  file_details.make_symlink("sparse", "s/sub/db")
  Fs.files["d/sub/db"] = [1]
  expect planned(replacing).problems.is_empty()

  io.save("d/sub/.holecopy", "allocated db")
  expect planned(replacing).problems == ["d/sub/db: it's marked, so a link can't take its place"]
}

test "a policy file in the destination that might hide a mark is a problem" {
  for folder in ["a", "b"] {
    Fs.files["s/{folder}/db"] = [0]
    Fs.files["d/{folder}/.holecopy"] = copy "alocated db".bytes
  }

  file_details.chmod("d/a/.holecopy", 0)
  expect planned().problems == [
    "d/a/.holecopy: access is denied",
    "d/b/.holecopy: line 1: {policy.Mistake.unknown_line.message}",
  ]
}

test "a mark has to name a file in its own folder" {
  Fs.files["s/sub/disk"] = []
  name = each("dsk", "sub", "sub/disk", "..")
  io.save("s/.holecopy", "allocated {name}")
  expect problem.attempt(() => { _ = planned() })
    == "s/.holecopy: {name} is marked, but isn't a file in this folder"
}

test "a policy file that can't be read or understood is a problem" {
  for folder in ["a", "b"] { Fs.files["s/{folder}/.holecopy"] = copy "fil".bytes }
  file_details.chmod("s/a/.holecopy", 0)
  expect planned().problems == [
    "s/a/.holecopy: access is denied",
    "s/b/.holecopy: line 1: {policy.Mistake.unknown_line.message}",
  ]
}

test "a mark may name anything that a pattern matches, even if it's missing" {
  Fs.files["s/.holecopy"] = copy "allocated x".bytes
  expect problem.attempt(() => { _ = planned(excluding(["y*"])) })
    == "s/.holecopy: x is marked, but isn't a file in this folder"

  is_there = each(false, true)
  if is_there { each(Nuisance.all).make_at("s/x") }
  plan = planned(excluding([each("x", "x*")]))
  expect paths_of(plan) == [".holecopy"] and plan.excluded == if is_there { 1 } else { 0 }
}

test "no pattern excuses a mark that could never be a name" {
  name = each("./a", "sub/a", ".", "..")
  Fs.files["s/.holecopy"] = copy "allocated {name}".bytes
  expect problem.attempt(() => { _ = planned(excluding(["*"])) })
    == "s/.holecopy: {name} is marked, but isn't a file in this folder"
}

test "an excluded name doesn't lose the mark that the destination has for it" {
  Fs.files["s/sub/.holecopy"] = copy "dig".bytes
  for path in ["s/sub/db", "d/sub/db"] { Fs.files[path] = [0] }
  io.save("d/sub/.holecopy", "allocated db")
  expect planned(excluding(["db"], may_replace: true)).problems
    == ["d/sub/.holecopy: db would lose its mark. Mark it in the source too, or unmark it here"]
}

test "an excluded policy file isn't copied, so the destination's keeps its marks" {
  for name in ["ours", "theirs", "other"] { Fs.files["s/sub/{name}"] = [0] }
  io.make_folders("d/sub")
  io.save("s/sub/.holecopy", "dig 8\n allocated ours ")
  io.save("d/sub/.holecopy", "keep\nallocated theirs")

  plan = planned(excluding([".*"], may_replace: each(false, true)))
  expect plan.problems.is_empty() and plan.excluded == 1
  expect paths_of(plan) == ["sub", "sub/other", "sub/ours", "sub/theirs"]
  expect file_in(plan, "sub/ours").policy == :fill and file_in(plan, "sub/theirs").policy == :fill
  expect file_in(plan, "sub/other").policy == :dig(8)
}

// All that a plan says, apart from the policy files' own steps.
fn Plan.verdict(self) -> List<Text> {
  if not @problems.is_empty() { return @problems }

  @steps.filter_map(step => {
    :file(work, _) = step.work else return none
    if step.path.ends_with(policy.file_name) { none } else { "{work.policy} {step.path}" }
  })
}

fn verdict_without(patterns: [Text]) -> List<Text> {
  planned(excluding(patterns, may_replace: true)).verdict()
}

table Line     | words: Str {
  keeps        | "keep"
  digs         | "dig 8"
  fills        | "fill"
  marks        | "allocated a"
  misspelled   | "alocated a"
  commented    | "allocated a # main"
  names_a_path | "allocated ./a"
}

type Lines = List<Line> where it.size <= 2

test "excluding the policy files changes no file's policy, and no problem" (
  outer: Lines?,
  inner: Lines?,
) {
  for path in ["a", "b", "in/a", "in/b"] { Fs.files["s/sub/{path}"] = [0] }
  for (folder, given) in [("s/sub", outer), ("s/sub/in", inner)] {
    lines = given else continue
    Fs.files["{folder}/.holecopy"] = lines.map(line => line.words).join("\n").into_bytes()
  }

  expect verdict_without([each(".*", ".holecopy")]) == verdict_without([])
}

test "a policy file that's a problem on either side is the same problem if it's excluded" {
  for path in ["s/sub/.holecopy", "s/sub/db", "d/sub/.holecopy"] { Fs.files[path] = [] }
  (side, others) = (each("s", "d"), each("nothing", "db"))
  io.remove("./{side}/sub/.holecopy")
  each(Nuisance.all).make_at("./{side}/sub/.holecopy")

  problems = planned(excluding([".*", others])).problems
  expect problems.size == 1 and problems[0].starts_with("{side}/sub/.holecopy: ")
  expect problems == verdict_without([others])
}

test "a policy file that may be half written is a problem, even if it's excluded" {
  Fs.files["s/sub/.holecopy"] = []
  _writer = io.open_to_write("s/sub/.holecopy")
  expect verdict_without([each(".*", "nothing")])
    == ["s/sub/.holecopy: a program has it open for writing"]
}
