// Adds up the room that a plan's steps need in the destination.
import unix { Metadata }
import ./plan { Plan, Step }
import ./space { Change, Geometry, Need }

// What the step frees. A file that has another name keeps its room.
fn released(step: Step) -> Metadata? {
  if step.work is :current(_) { return none }

  old_entry = try step.existing
  if old_entry.kind is not :folder and old_entry.links == 1 { old_entry } else { none }
}

fn bytes_of(step: Step, disk: Geometry) -> Change {
  claim result.takes >= least_taken(step, disk)
  claim result.frees == given_back(step)

  takes = match step.work {
    :file(work, _) => space.file_bytes(work.layout, disk)
    :folder(_) | :link(_) => space.folder_or_link_bytes(disk)
    :current(_) => 0
  }

  Change {
    takes: takes + space.acl_bytes(step.acl_size, disk),
    frees: if released(step) is some(old_entry) { space.occupied(old_entry) } else { 0 },
  }
}

fn inodes_of(step: Step) -> Change {
  Change {
    takes: if step.work is :current(_) { 0 } else { 1 },
    frees: if released(step) is none { 0 } else { 1 },
  }
}

spec fn length_of(step: Step) -> Int {
  if step.work is :file(work, _) { work.layout.length } else { 0 }
}

// What the step's contents take at the least, without the file system's records.
spec fn least_taken(step: Step, disk: Geometry) -> Int {
  :file(work, _) = step.work else return 0
  if disk.keeps_holes {
    space.touched_bytes(work.layout.allocated, disk.block_size)
  } else {
    work.layout.length
  }
}

// Only a file or a link that loses its last name gives room back, and only what it occupied.
spec fn given_back(step: Step) -> Int {
  if step.work is not :current(_)
      and step.existing is some(gone)
      and gone.kind is not :folder
      and gone.links == 1 {
    gone.blocks * 512
  } else {
    0
  }
}

// The changes in room add up to no less than what the steps' contents leave.
proof fn changes_cover(steps: [Step], changes: [Change], disk: Geometry, count: Int) {
  require 0 <= count <= steps.size and changes.size == steps.size
  require every at, step in steps {
    changes[at].takes >= least_taken(step, disk) and changes[at].frees == given_back(step)
  }

  claim every at in 0..=count {
    changes[..at].sum(change => change.takes - change.frees)
      >= steps[..at].sum(done => least_taken(done, disk) - given_back(done))
  }

  if count > 0 { changes_cover(steps, changes, disk, count - 1) }
}

// Without holes, and if nothing is given back, the full lengths are all in use during the last
// step.
proof fn lengths_add_up(steps: [Step], disk: Geometry) {
  spec last = steps.size - 1
  claim if last >= 0 and not disk.keeps_holes and steps.all(step => given_back(step) == 0) {
    steps.sum(step => length_of(step))
      == least_taken(steps[last], disk)
        + steps[..last].sum(done => least_taken(done, disk) - given_back(done))
  }
}

pub fn need(plan: Plan) -> Need {
  // Whatever DEST has already, there's room for each file beside the one that it replaces, and
  // beside all that the earlier steps have left. Without holes, that's by their full lengths.
  claim every at, step in plan.steps {
    result.bytes
      >= least_taken(step, plan.disk)
        + plan.steps[..at].sum(done => least_taken(done, plan.disk) - given_back(done))
  }

  // Without holes, a copy that replaces no file needs room for the full lengths of all its files.
  claim if not plan.disk.keeps_holes and plan.steps.all(step => given_back(step) == 0) {
    result.bytes >= plan.steps.sum(step => length_of(step))
  }

  changes = plan.steps.map(step => bytes_of(step, plan.disk))
  proof changes_cover(plan.steps, changes, plan.disk, plan.steps.size)

  // The prover can do without this, but only by a long search.
  proof lengths_add_up(plan.steps, plan.disk)
  Need {
    bytes: plan.growth + space.peak(changes),
    inodes: space.peak(plan.steps.map(step => inodes_of(step))),
  }
}

// The same, if the files that are replaced keep their room. A snapshot, a clone or a program that
// has one open does that, and the plan can't see it.
pub fn need_if_none_freed(plan: Plan) -> Need {
  claim result.bytes >= plan.steps.sum(step => least_taken(step, plan.disk))

  Need {
    bytes: plan.growth + plan.steps.sum(step => bytes_of(step, plan.disk).takes),
    inodes: plan.steps.sum(step => inodes_of(step).takes),
  }
}
