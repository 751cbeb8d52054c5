// Decides which parts of one file its copy is to hold, by the file's policy.
import io
import unix { Metadata }
import ./extents { Offset }
import ./kernel
import ./layout { Layout }
import ./policy { Policy }
import ./source { Source }
import ./space { Geometry }
import ./versions
import ./zeros

pub type FileWork { pub readonly policy: Policy, pub readonly layout: Layout }
  // A file that's marked, or whose folder is filled in, is written from end to end.
  claim if @policy is :fill { @layout.is_full() }

spec fn is_on_kernel_map(at: Int) -> Bool {
  every kernel.map(_, _, _, _) returned found { extents.is_covered(found.data, at) }
}

fn lay_out(
  from: Source,
  file: io.File,
  path: Str,
  original: Metadata,
  length: Offset,
  file_policy: Policy,
  disk: Geometry,
) -> Layout {
  claim if succeeds { result.length == length }
  claim if succeeds and (file_policy is :fill or not disk.keeps_holes) { result.is_full() }

  // Under any policy, every byte that isn't zero is copied, if the kernel's map shows it.
  claim every contents: List<u8> {
    if succeeds and io.holds(file.name, contents) {
      every at in 0..length {
        if zeros.is_nonzero(contents, at) and is_on_kernel_map(at) { result.data.has(at) }
      }
    }
  }

  if not disk.keeps_holes { return Layout.full(length) }

  match file_policy {
    :fill => Layout.full(length)
    :keep => from.map(path, original, length)
    // A run that's shorter than a block could never become a hole.
    :dig(min_run) =>
      zeros.dig(file, from.map(path, original, length), max(min_run, disk.block_size))
  }
}

// Fails if the file at `path` is no longer as `original` has it.
pub fn decide(
  from: Source,
  path: Str,
  original: Metadata,
  file_policy: Policy,
  disk: Geometry,
) -> FileWork {
  claim if succeeds {
    result.layout.length == original.size and result.policy == file_policy
  }

  // The layout is that of the source's file at `path`, and has all the nonzero bytes on its map.
  claim before kernel.map(top, mapped, file, length) {
    top.folder.name == from.folder.name
      and mapped == path
      and file == original
      and length == original.size
  }

  claim every contents: List<u8> {
    if succeeds and io.holds(from.folder.name_of(path), contents) {
      every at in 0..original.size {
        if zeros.is_nonzero(contents, at) and is_on_kernel_map(at) { result.layout.data.has(at) }
      }
    }
  }

  length = Offset.of(original.size) else fail from.folder.error(path, :too_large)
  file = from.folder.open(path)
  work = FileWork {
    policy: file_policy,
    layout: lay_out(from, file, path, original, length, file_policy, disk),
  }

  versions.check_unchanged(file, original)
  work
}
