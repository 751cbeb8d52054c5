import system { FakeDisk }
import ./fakes { FakeKernel }
import ./kernel { Kernel }
import ./samples
import ./space { Geometry }

with Kernel = FakeKernel {}, Fs, Disk, FileInfo, FileControl = FakeDisk.new()

// Copies s to d, and calls `meanwhile` between the plan and the copy.
fn copy_tree<E>(meanwhile: fn() fails E) -> Outcome {
  from = source.open("s")
  to = destination.open("d", from.real_path)
  planned = plan.make(from, to, Geometry { block_size: 4, keeps_holes: true }, plan.Request {})
  meanwhile()
  run(from, to, planned)
}

test "a file that has changed since the plan isn't copied, and the others are" {
  for name in ["a", "b"] { Fs.files["s/{name}"] = [1, 0] }
  outcome = copy_tree(() => io.open_to_write("s/a").write_at(1, [2]))
  expect outcome.failures == [io.error("s/a", :changed).unquoted()]
  expect io.list_names("d") == ["b"]
}

test "a disk that fills up gets no half file, and the failure names the real one" {
  Fs.files["s/a"] = List.filled(100, u8(1))
  outcome = copy_tree(() => { Fs.free_bytes = 50 })
  expect outcome.failures == ["d/a: the disk is full"]
  expect io.list_names("d").is_empty()
}

test "a marked file isn't kept if the disk makes holes in it" {
  Fs.files["s/disk"] = [1, 0]
  io.save("s/.holecopy", "allocated disk")
  Kernel.data[destination.draft_name] = samples.extents_of([(0, 1)]).list
  expect copy_tree(() => {}).failures
    == ["d/disk: it has to be fully allocated, but the disk left holes in it"]
  expect io.list_names("d") == [".holecopy"]
}
