// The terms in which the planner's claims describe its walk.
part of plan

// Whether the source was seen to have a pipe, a socket or a device at `path`.
spec fn is_special(from: Source, path: [u8]) -> Bool {
  any file_details.metadata_in(top, asked) returned some(found) {
    top.name == from.folder.name and asked == path and found.kind is not :file | :folder | :link
  }
}

// Whether the step is for what was found at its own path in the source, and not being written.
spec fn Step.describes(self, from: Source) -> Bool {
  (any file_details.metadata_in(top, path) returned some(found) {
    top.name == from.folder.name and path == @path and found == @original
  })
    and (@original.kind is not :file or from.found_no_writer(@path))
    and match @work {
      :folder(_) | :current(:folder(_) | :file(_)) => true
      :link(target) | :current(:link(target)) => any file_details.link_target_in(
        top, path,
      ) returned found {
        top.name == from.folder.name and path == @path and found == target
      }
      :file(work, _) => any file_work.decide(_, path, original, _, _) returned found {
        path == @path and original == @original and found == work
      }
    }
}

// Only a refresh passes anything over, and only a file that was found current as the user asked.
spec fn Step.passes_rightly(self, from: Source, to: Destination, request: Request) -> Bool {
  (@work is not :current(_) or request.refresh is not none)
    and if @work is :current(:file(terms)) {
      request.refresh == terms.basis
        and @existing is some(existing)
        and standing.was_current(from, to, @path, @original, existing, terms)
    } else {
      true
    }
}

spec fn Plan.describes(self, from: Source, to: Destination, first: Int) -> Bool {
  every index, step in @steps {
    if index >= first {
      step.describes(from) and step.passes_rightly(from, to, @request)
    }
  }
}

spec fn Plan.leaves_out(self, path: [u8]) -> Bool {
  (any skipped in @skipped { skipped == path }) or any busy in @busy { busy == path }
}

spec fn Plan.covers(self, path: [u8]) -> Bool {
  (any step in @steps { step.path == path }) or @leaves_out(path)
}

spec fn Plan.excludes(self, name: Str) -> Bool { @request.exclusions.has(name) }

// Every name that has been listed in the source has a step, or is skipped, busy or excluded.
spec fn Plan.covers_listings(self) -> Bool {
  every Source.names(_, folder) returned names {
    every name in names { @excludes(name) or @covers(joined(folder, name)) }
  }
}

// Whether `path` is that of a name that has been listed in the source, and isn't excluded.
spec fn is_wanted(request: Request, path: [u8]) -> Bool {
  any Source.names(_, folder) returned names {
    any name in names {
      path == joined(folder, name) and not request.exclusions.has(name)
    }
  }
}

// No step is for an excluded name, from the one at `first` on.
spec fn Plan.has_only_wanted(self, first: Int) -> Bool {
  every index, step in @steps {
    if index >= first { is_wanted(@request, step.path) }
  }
}

// Apart from `top`, only a folder that has a step has been listed. So an excluded one hasn't.
spec fn Plan.lists_only_steps(self, top: [u8]) -> Bool {
  every Source.names(_, folder) returned _ {
    folder == top or any step in @steps { step.path == folder }
  }
}

// Only what can't be copied is skipped, from the path at `first` on.
spec fn Plan.skips_rightly(self, from: Source, first: Int) -> Bool {
  every index, path in @skipped {
    if index >= first { is_special(from, path) }
  }
}

spec fn Step.may_leave_holes(self) -> Bool {
  match @work {
    :file(work, _) => work.policy is not :fill
    :current(:file(terms)) => not terms.is_filled
    else => false
  }
}

// Whether the file at `path` is to be filled in, if the source has a file there.
spec fn Plan.fills(self, path: [u8]) -> Bool {
  (any step in @steps { step.path == path and not step.may_leave_holes() }) or @leaves_out(path)
}

spec fn Request.has_to_fill(self, policy_file: [u8], name: Str) -> Bool {
  opaque
  policy.file_marks(policy_file, name) and not @exclusions.has(name)
}

// Whether the folder's policy file below `top` has been read, and each name that it marks is filled
// in, unless it's excluded.
spec fn Plan.obeys_marks(self, top: io.Folder, folder: [u8], names: [Text]) -> Bool {
  any io.Folder.read(read_in, path, _) returned bytes {
    read_in.name == top.name and path == joined(folder, policy.file_name) and every name in names {
      if @request.has_to_fill(bytes, name) { @fills(joined(folder, name)) }
    }
  }
}

// Whether the folder has been listed, and its marks on both sides are obeyed.
spec fn Plan.has_walked(self, from: Source, to: Destination, folder: [u8]) -> Bool {
  any Source.names(listed, path) returned names {
    listed.folder.name == from.folder.name
      and path == folder
      and (not names.has(policy.file_name) or @obeys_marks(from.folder, folder, names))
      and (to.lacks_policy_file(folder) or @obeys_marks(to.folder, folder, names))
  }
}

// Every folder has been walked, from the step at `first` on.
spec fn Plan.enters_folders(self, from: Source, to: Destination, first: Int) -> Bool {
  every index, step in @steps {
    if index >= first and step.original.kind is :folder { @has_walked(from, to, step.path) }
  }
}

// Planning only ever adds to a plan.
spec fn Planner.extends(self, earlier: Planner) -> Bool {
  identical(@source, earlier.source)
    and identical(@destination, earlier.destination)
    and @plan.disk == earlier.plan.disk
    and identical(@plan.request, earlier.plan.request)
    and earlier.plan.steps.is_prefix_of(@plan.steps)
    and earlier.plan.skipped.is_prefix_of(@plan.skipped)
    and earlier.plan.busy.is_prefix_of(@plan.busy)
    and earlier.plan.problems.size <= @plan.problems.size
}
