// Walks the source and decides all that the copy will do, before any of it is done.
part walk_terms

import file_details
import io
import tasks
import unix { Metadata }
import ./clashes { Occupant }
import ./destination { Destination }
import ./extents { Offset }
import ./file_work
import ./folders
import ./kernel
import ./links { Replaced }
import ./marks { Listing }
import ./paths { joined, path_below }
import ./permissions
import ./plan { Plan, Request, Step, Work }
import ./policy { FolderRules, Policy }
import ./probe
import ./problem
import ./source { Source }
import ./space { Geometry }
import ./standing { Pair, Terms }
import ./versions

type Planner {
  source: read Source,
  destination: read Destination,
  plan: Plan,
  longest_tried: Offset = 0,
}

// A disk may have the room for a file, and still not allow its length.
fn Planner.check_length(edit self, path: Str, length: Offset) {
  if length <= @longest_tried { return }

  probe.try_length(@destination, path, length)
  @longest_tried = length
}

// Returns what the destination has at `path`, and fails if that's in the way.
fn Planner.find_existing(
  self,
  path: Str,
  original: Metadata,
  is_listed: Bool,
  is_marked: Bool,
) -> Metadata? {
  existing = try file_details.metadata_in(@destination.folder, path)
  device = file_details.metadata_of(@destination.folder).device
  occupant = Occupant { entry: existing, has_same_spelling: is_listed, is_marked }
  if clashes.find(original, occupant, device, @plan.request.may_replace) is some(clash) {
    fail problem.at(@destination.folder, path, clash.message)
  }

  existing
}

// A busy file is left out. But what was planned by a policy file's rules can't be trusted if that
// has changed.
fn Planner.add_busy(edit self, path: Str, name: Str) {
  if name == policy.file_name { fail @source.folder.error(path, :changed) }

  @plan.busy.push(path)
}

fn Planner.plan_folder(self, path: Str, existing: Metadata?) -> Work {
  if existing is none { return :folder(none) }

  found = folders.identity_at(@destination, path)
  if @plan.request.refresh is none { :folder(found) } else { :current(:folder(found)) }
}

fn Planner.plan_link(self, path: Str, existing: Metadata?) -> Work {
  target = file_details.link_target_in(@source.folder, path)
  is_current = existing is not none
    and @plan.request.refresh is not none
    and @destination.has_link(path, target)
  if is_current { :current(:link(target)) } else { :link(target) }
}

fn Planner.plan_file(
  edit self,
  path: Str,
  original: Metadata,
  existing: Metadata?,
  file_policy: Policy,
) -> Work {
  length = Offset.of(original.size) else fail @source.folder.error(path, :too_large)
  @check_length(path, length)

  var mends_holes = false
  if existing is some(earlier) and @plan.request.refresh is some(basis) {
    terms = Terms { basis, is_filled: file_policy is :fill }
    found = Pair { from: @source, to: @destination, path, original, existing: earlier }.judge(terms)
    if found is :current { return :current(:file(terms)) }

    mends_holes = found is :holes
  }

  :file(file_work.decide(@source, path, original, file_policy, @plan.disk), mends_holes)
}

// An ACL takes no new room if it's there already. A copy that can't be opened may lack it.
fn Planner.acl_size(self, path: Str, original: Metadata, work: Work) -> Size {
  acl = permissions.acl_at(@source.folder, path, original)
  if acl.is_empty() or work is not :current(_) { return acl.size }

  had = permissions.acl_at(
    @destination.folder, path, original,
  ) catch io.Error { reason: :denied, .. } {
    return acl.size
  }

  if had == acl { 0 } else { acl.size }
}

// Returns none for a file that some program has open for writing.
fn Planner.step_for(
  edit self,
  path: Str,
  original: Metadata,
  existing: Metadata?,
  file_policy: Policy,
) -> Step? {
  proved require original.kind is :file | :folder | :link

  // A file is only mapped or read once every write that had begun is over.
  claim before kernel.map(_, _, _, _) { (old @source).found_no_writer(path) }
  claim before io.File.read_at(_, _, _) { (old @source).found_no_writer(path) }

  if original.kind is :file and @source.has_writer(path, original) { return none }

  work = match original.kind {
    :folder => @plan_folder(path, existing)
    :link => @plan_link(path, existing)
    else => @plan_file(path, original, existing, file_policy)
  }

  acl_size = @acl_size(path, original, work)
  Step(path, original, existing, work, acl_size)
}

// `taken` has the names in the destination's folder.
fn Planner.add_entry(edit self, folder: Str, name: Str, rules: FolderRules, taken: Set<Text>) {
  claim @extends(old self)
  claim skips_rightly(@plan, @source, old @plan.skipped.size)
  claim describes(@plan, @source, @destination, old @plan.steps.size)
  claim has_only_wanted(@plan, old @plan.steps.size + 1)
  claim if @plan.steps.size > old @plan.steps.size {
    @plan.steps[old @plan.steps.size].path == joined(folder, name)
  }

  claim lists_only_steps(@plan, folder)
  claim if succeeds { covers(@plan, joined(folder, name)) }
  claim if succeeds and rules.marked.has(name) { fills(@plan, joined(folder, name)) }
  claim if succeeds and @plan.problems.is_empty() { covers_listings(@plan) }
  claim if succeeds and @plan.problems.is_empty() {
    enters_folders(@plan, @source, @destination, old @plan.steps.size)
  }

  path = path_below(folder, name)
  original = file_details.metadata_in(@source.folder, path) else return @add_busy(path, name)
  if original.kind is not :file | :folder | :link { return @plan.skipped.push(path) }

  destination.check_not_draft(@source, path)
  existing = @find_existing(path, original, taken.has(name), rules.marked.has(name))

  // A change can make any call fail, as when a file is cut short while it's being mapped.
  planned = @step_for(path, original, existing, rules.policy_for(name)) catch failure {
    if original.kind is :folder or versions.is_still_at(@source.folder, path, original) {
      fail failure
    }

    none
  }

  step = planned else return @add_busy(path, name)
  @plan.steps.push(step)
  if original.kind is :folder { @add_contents(path, rules.policy) }
}

// Carries on past a problem, so that the user hears of them all at once.
fn Planner.add_contents(edit self, folder: Str, inherited: Policy) {
  claim @extends(old self)
  claim skips_rightly(@plan, @source, old @plan.skipped.size)
  claim describes(@plan, @source, @destination, old @plan.steps.size)
  claim has_only_wanted(@plan, old @plan.steps.size)
  claim lists_only_steps(@plan, folder)
  claim if succeeds and @plan.problems.is_empty() {
    has_walked(@plan, @source, @destination, folder)
  }

  claim if succeeds and @plan.problems.is_empty() { covers_listings(@plan) }
  claim if succeeds and @plan.problems.is_empty() {
    enters_folders(@plan, @source, @destination, old @plan.steps.size)
  }

  names = @source.names(folder)
  taken = @destination.names(folder)
  listing = Listing { from: @source, to: @destination, folder, names, taken }
  rules = listing.rules(@plan.request.exclusions, inherited)
  var gains_names = false
  for index, name in names {
    invariant if @plan.problems.is_empty() {
      every done in names[..index] {
        excludes(@plan, done)
          or (covers(@plan, joined(folder, done))
            and (not rules.marked.has(done) or fills(@plan, joined(folder, done))))
      }
    }

    invariant if @plan.problems.is_empty() {
      every Source.names(_, listed) returned found {
        (listed == folder and found == names) or every other in found {
          excludes(@plan, other) or covers(@plan, joined(listed, other))
        }
      }
    }

    invariant lists_only_steps(@plan, folder)

    if tasks.is_canceled() { fail @source.folder.error(folder, :canceled) }

    if @plan.request.exclusions.has(name) {
      @plan.excluded += 1
      continue
    }

    steps_before = @plan.steps.size
    if problem.attempt(() => @add_entry(folder, name, rules, taken)) is some(message) {
      @plan.problems.push(message)
    }

    if @plan.steps.size > steps_before and not taken.has(name) { gains_names = true }
  }

  if gains_names and not taken.is_empty() {
    @plan.growth += space.folder_growth(@destination.metadata(folder), @plan.disk)
  }
}

// The links that matter may come before or after the files, so this needs all the steps.
fn link_problems(plan: Plan, from: Source, to: Destination) -> List<Text> {
  replaced = plan.steps.filter_map(step => {
    file = try step.existing
    if file.kind is not :file or step.work is :current(_) { return none }

    Replaced { path: step.path, file }
  })

  // What's busy has no step, but may be a link too.
  link_paths =
    plan.steps.filter(step => step.original.kind is :link).map(step => step.path) + plan.busy
  links.problems(from, to, link_paths, replaced)
}

pub fn make(from: Source, to: Destination, disk: Geometry, request: Request) -> Plan {
  claim if succeeds { result.disk == disk and result.request == request }
  claim if succeeds { describes(result, from, to, 0) }

  // Nothing that's excluded has a step, and nor has anything in a folder that is.
  claim if succeeds { has_only_wanted(result, 0) and lists_only_steps(result, "") }

  // Unless there's a problem, the walk lists the top and each folder below it, leaves out no name
  // that isn't excluded, and fills in each file that has a line `allocated NAME` in SOURCE or DEST.
  claim if succeeds and result.problems.is_empty() {
    has_walked(result, from, to, "")
      and enters_folders(result, from, to, 0)
      and covers_listings(result)
      and skips_rightly(result, from, 0)
  }

  var planner = Planner { source: from, destination: to, plan: Plan { disk, request } }
  top = file_details.metadata_of(from.folder)
  if clashes.find_at_top(top, file_details.metadata_of(to.folder)) is some(clash) {
    fail problem.at(to.folder, "", clash.message)
  }

  if to.is_new {
    planner.plan.growth += space.acl_bytes(permissions.acl_at(from.folder, "", top).size, disk)
  }

  planner.add_contents("", request.policy)
  planner.plan.problems += link_problems(planner.plan, from, to)
  take planner.plan
}
