// The terms in which the planner's claims describe its walk.
part of planner

// Whether the source was seen to have a pipe, a socket or a device at `path`.
spec fn is_special(from: Source, path: [u8]) -> Bool {
  any file_details.metadata_in(top, asked) returned some(found) {
    top.name == from.folder.name and asked == path and found.kind is not :file | :folder | :link
  }
}

// Whether the step is for what was found at its own path in the source, and not being written.
spec fn matches_source(step: Step, from: Source) -> Bool {
  (any file_details.metadata_in(top, path) returned some(found) {
    top.name == from.folder.name and path == step.path and found == step.original
  })
    and (step.original.kind is not :file or from.found_no_writer(step.path))
    and match step.work {
      :folder(_) | :current(:folder(_) | :file(_)) => true
      :link(target) | :current(:link(target)) => any file_details.link_target_in(
        top, path,
      ) returned found {
        top.name == from.folder.name and path == step.path and found == target
      }
      :file(work, _) => any file_work.decide(_, path, original, _, _) returned found {
        path == step.path and original == step.original and found == work
      }
    }
}

// Only a refresh passes anything over, and only a file that was found current as the user asked.
spec fn passes_rightly(step: Step, from: Source, to: Destination, request: Request) -> Bool {
  (step.work is not :current(_) or request.refresh is not none)
    and if step.work is :current(:file(terms)) {
      request.refresh == terms.basis
        and step.existing is some(existing)
        and standing.was_current(from, to, step.path, step.original, existing, terms)
    } else {
      true
    }
}

spec fn describes(plan: Plan, from: Source, to: Destination, first: Int) -> Bool {
  every index, step in plan.steps {
    if index >= first {
      matches_source(step, from) and passes_rightly(step, from, to, plan.request)
    }
  }
}

spec fn leaves_out(plan: Plan, path: [u8]) -> Bool {
  (any skipped in plan.skipped { skipped == path }) or any busy in plan.busy { busy == path }
}

spec fn covers(plan: Plan, path: [u8]) -> Bool {
  (any step in plan.steps { step.path == path }) or leaves_out(plan, path)
}

spec fn excludes(plan: Plan, name: Str) -> Bool { plan.request.exclusions.has(name) }

// Every name that has been listed in the source has a step, or is skipped, busy or excluded.
spec fn covers_listings(plan: Plan) -> Bool {
  every Source.names(_, folder) returned names {
    every name in names { excludes(plan, name) or covers(plan, joined(folder, name)) }
  }
}

// Whether `path` is that of a name that has been listed in the source, and isn't excluded.
spec fn is_wanted(request: Request, path: [u8]) -> Bool {
  any Source.names(_, folder) returned names {
    any name in names {
      path == joined(folder, name) and not request.exclusions.has(name)
    }
  }
}

// No step is for an excluded name, from the one at `first` on.
spec fn has_only_wanted(plan: Plan, first: Int) -> Bool {
  every index, step in plan.steps {
    if index >= first { is_wanted(plan.request, step.path) }
  }
}

// Apart from `top`, only a folder that has a step has been listed. So an excluded one hasn't.
spec fn lists_only_steps(plan: Plan, top: [u8]) -> Bool {
  every Source.names(_, folder) returned _ {
    folder == top or any step in plan.steps { step.path == folder }
  }
}

// Only what can't be copied is skipped, from the path at `first` on.
spec fn skips_rightly(plan: Plan, from: Source, first: Int) -> Bool {
  every index, path in plan.skipped {
    if index >= first { is_special(from, path) }
  }
}

spec fn may_leave_holes(step: Step) -> Bool {
  match step.work {
    :file(work, _) => work.policy is not :fill
    :current(:file(terms)) => not terms.is_filled
    else => false
  }
}

// Whether the file at `path` is to be filled in, if the source has a file there.
spec fn fills(plan: Plan, path: [u8]) -> Bool {
  (any step in plan.steps { step.path == path and not may_leave_holes(step) })
    or leaves_out(plan, path)
}

spec fn has_to_fill(request: Request, policy_file: [u8], name: Str) -> Bool {
  opaque
  policy.file_marks(policy_file, name) and not request.exclusions.has(name)
}

// Whether the folder's policy file below `top` has been read, and each name that it marks is filled
// in, unless it's excluded.
spec fn obeys_marks(plan: Plan, top: io.Folder, folder: [u8], names: [Text]) -> Bool {
  any io.Folder.read(read_in, path, _) returned bytes {
    read_in.name == top.name and path == joined(folder, policy.file_name) and every name in names {
      if has_to_fill(plan.request, bytes, name) { fills(plan, joined(folder, name)) }
    }
  }
}

// Whether the folder has been listed, and its marks on both sides are obeyed.
spec fn has_walked(plan: Plan, from: Source, to: Destination, folder: [u8]) -> Bool {
  any Source.names(listed, path) returned names {
    listed.folder.name == from.folder.name
      and path == folder
      and (not names.has(policy.file_name) or obeys_marks(plan, from.folder, folder, names))
      and (marks.lacks_policy_file(to, folder) or obeys_marks(plan, to.folder, folder, names))
  }
}

// Every folder has been walked, from the step at `first` on.
spec fn enters_folders(plan: Plan, from: Source, to: Destination, first: Int) -> Bool {
  every index, step in plan.steps {
    if index >= first and step.original.kind is :folder { has_walked(plan, from, to, step.path) }
  }
}

// Planning only ever adds to a plan.
spec fn Planner.extends(self, earlier: Planner) -> Bool {
  identical(@source, earlier.source)
    and identical(@destination, earlier.destination)
    and @plan.disk == earlier.plan.disk
    and identical(@plan.request, earlier.plan.request)
    and earlier.plan.steps.is_prefix_of(@plan.steps)
    and earlier.plan.skipped.is_prefix_of(@plan.skipped)
    and earlier.plan.busy.is_prefix_of(@plan.busy)
    and earlier.plan.problems.size <= @plan.problems.size
}
