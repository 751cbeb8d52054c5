// Walks the source and decides all that the copy will do, before any of it is done.
import file_details
import io
import unix { Metadata }
import ./destination { Destination }
import ./extents { Offset }
import ./layout { Layout }
import ./policy { Policy }
import ./probe
import ./problem
import ./source { Source, path_below }
import ./space { Geometry, Need }
import ./zeros

pub type Work = folder | file(FileWork)

pub type FileWork { pub readonly policy: Policy, pub readonly layout: Layout }
  // A file that's marked, or whose folder is filled in, is written from end to end.
  claim if @policy is :fill { @layout.is_full() }

// `path` is the same below the source and below the destination.
pub data Step { path: Text, original: Metadata, work: Work }

pub data Plan {
  disk: Geometry,
  steps: List<Step> = [],     // A folder comes before what it holds.
  skipped: List<Text> = [],   // the paths of pipes, sockets and devices
  problems: List<Text> = [],  // Any of these stops the copy from starting.
}

pub fn Step.bytes_needed(self, disk: Geometry) -> i128 {
  match @work {
    :folder => space.folder_bytes(disk)
    :file(work) => space.file_bytes(work.layout, disk)
  }
}

pub fn Plan.need(self) -> Need {
  Need { bytes: @steps.sum(step => step.bytes_needed(@disk)), inodes: @steps.size }
}

type Planner {
  source: read Source,
  destination: read Destination,
  plan: Plan,
  longest_tried: Offset = 0,
}

// A disk may have the room for a file, and still not allow its length.
fn Planner.check_length(edit self, path: Str, length: Offset) {
  if not @plan.disk.keeps_holes or length <= @longest_tried { return }

  probe.try_length(@destination, path, length)
  @longest_tried = length
}

fn Planner.lay_out(
  self,
  file: io.File,
  path: Str,
  original: Metadata,
  length: Offset,
  file_policy: Policy,
) -> Layout {
  claim if succeeds { result.length == length }
  claim if succeeds and (file_policy is :fill or not @plan.disk.keeps_holes) { result.is_full() }

  if not @plan.disk.keeps_holes { return Layout.full(length) }

  match file_policy {
    :fill => Layout.full(length)
    :keep => @source.map(path, original, length)
    // A run that's shorter than a block could never become a hole.
    :dig(min_run) =>
      zeros.dig(file, @source.map(path, original, length), max(min_run, @plan.disk.block_size))
  }
}

fn Planner.add_file(edit self, path: Str, original: Metadata, file_policy: Policy) {
  length = Offset.of(original.size) else fail @source.folder.error(path, :too_large)
  @check_length(path, length)

  file = @source.folder.open(path)
  source.wait_until_changes_show(original)
  work = FileWork {
    policy: file_policy,
    layout: @lay_out(file, path, original, length, file_policy),
  }

  source.check_unchanged(file, original)
  @plan.steps.push(Step { path, original, work: :file(work) })
}

fn Planner.add_entry(edit self, path: Str, entry_policy: Policy) {
  original =
    file_details.metadata_in(@source.folder, path) else fail @source.folder.error(path, :missing)

  match original.kind {
    :file => @add_file(path, original, entry_policy)
    :folder => {
      @plan.steps.push(Step { path, original, work: :folder })
      @add_contents(path, entry_policy)
    }
    :link | :pipe | :socket | :char_device | :block_device | :unknown => @plan.skipped.push(path)
  }
}

// Carries on past a problem, so that the user hears of them all at once.
fn Planner.add_contents(edit self, folder: Str, inherited: Policy) {
  names = @source.folder.list_names(folder)
  rules = @source.rules(folder, names, inherited)
  for name in names {
    path = path_below(folder, name)
    if problem.attempt(() => @add_entry(path, rules.policy_for(name))) is some(message) {
      @plan.problems.push(message)
    }
  }
}

pub fn make(from: Source, to: Destination, disk: Geometry, top_policy: Policy) -> Plan {
  var planner = Planner { source: from, destination: to, plan: Plan { disk } }
  if problem.attempt(() => planner.add_contents("", top_policy)) is some(message) {
    planner.plan.problems.push(message)
  }

  take planner.plan
}
