// Carries out a plan.
import file_details
import io
import tasks
import unix { Metadata }
import ./destination { Destination, draft_name }
import ./file_work { FileWork }
import ./folders { Folders }
import ./kernel
import ./permissions
import ./plan { Plan, Step }
import ./problem
import ./report { Item }
import ./source { Source }
import ./standing { Pair, Terms }
import ./transfer
import ./versions

pub data Outcome {
  done: List<Item> = [],     // the files and links that were copied or passed over
  inexact: List<Text> = [],  // the paths whose permissions or times couldn't be kept
  failures: List<Text> = [],
}

type Copier {
  from: read Source,
  to: read Destination,
  may_replace: Bool,
  folders: Folders = Folders(),
  outcome: Outcome = Outcome {},
}

// The file that a step leaves in the destination, whether it's a new copy or a current one.
data FinishedFile { metadata: Metadata, has_permissions: Bool }

// Whether the file that's open is the one at `path` below `top`.
spec fn is_at(file: io.File, top: io.Folder, path: Str) -> Bool { file.name == top.name_of(path) }

// Whether the step's source was found to be as the plan saw it.
spec fn Copier.found_unchanged(self, step: Step) -> Bool {
  any versions.check_unchanged(file, was) returned _ {
    is_at(file, @from.folder, step.path) and was == step.original
  }
}

// Whether each folder above `path` was found to be the run's own.
spec fn found_own_folders(path: Str) -> Bool {
  any Folders.check_above(_, _, checked) returned _ { checked == path }
}

// A name that was free for the plan may have been taken since, even by an earlier step, if the disk
// ignores case.
fn Copier.replaces(self, step: Step) -> Bool { @may_replace and step.existing is not none }

fn Copier.copy_file(self, step: Step, work: FileWork) -> FinishedFile {
  // The step's own source is copied by its layout into a new draft, and nothing else writes there.
  claim before transfer.copy_contents(from, to, layout) {
    is_at(from, @from.folder, step.path)
      and is_at(to, @to.folder, draft_name)
      and (any io.Folder.create_new(_, _, _, _, _) returned made { identical(made, to) })
      and layout == work.layout
      and @found_unchanged(step)
  }

  claim transfer.copy_contents.calls.size <= 1
  claim never uses files except [
    files.read,
    io.Folder.create_new,
    transfer.copy_contents,
    permissions.pass_on,
    io.File.sync,
    Destination.publish,
    kernel.map,
  ]

  // The draft only gets the step's name once it's whole and on the disk, if the source is still
  // the same, and if it has no holes where it mustn't.
  claim before Destination.publish(to, path, _) {
    identical(to, @to) and path == step.path and transfer.copy_contents returned _
  }

  claim before Destination.publish(_, _, _) {
    after transfer.copy_contents(_, draft, _) returned _ {
      @found_unchanged(step) and any io.File.sync(file) returned _ { identical(file, draft) }
    }
  }

  claim before Destination.publish(_, _, _) {
    if work.policy is :fill {
      after io.File.sync(draft) returned _ {
        any Destination.has_holes(_, file, length) returned false {
          identical(file, draft) and length == work.layout.length
        }
      }
    }
  }

  claim if succeeds { @to.has_published(step.path) }

  // A copy may take hours, so the folders that it goes into are checked after it.
  claim before Destination.publish(_, _, _) {
    after io.File.sync(_) returned _ { found_own_folders(step.path) }
  }

  // Nobody else has any right to the copy until it's behind the folders that guard it.
  claim before io.Folder.create_new(_, _, modeled_on, mode, _) {
    modeled_on is none and mode == 0o600
  }

  claim before permissions.pass_on(_, _, _) { @to.has_published(step.path) }

  // The plan's layout only describes the file as it was then.
  original = @from.folder.open(step.path)
  versions.check_unchanged(original, step.original)

  draft = @to.new_draft()
  transfer.copy_contents(original, draft, work.layout)
  versions.check_unchanged(original, step.original)
  draft.sync()
  if work.policy is :fill and @to.has_holes(draft, work.layout.length) {
    fail problem.at(
      @to.folder,
      step.path,
      "it has to be fully allocated, but the disk left holes in it",
    )
  }

  @folders.check_above(@to, step.path)
  @to.publish(step.path, @replaces(step))
  has_permissions = permissions.pass_on(original, draft, step.original)
  draft.sync()
  FinishedFile { metadata: file_details.metadata_of(draft), has_permissions }
}

// Hours may have passed since the plan, so both sides are looked at again.
fn Copier.pass_over(self, step: Step, terms: Terms) -> FinishedFile {
  // The source is as the plan saw it. So is the copy, or else it's been found current again.
  claim if succeeds { @found_unchanged(step) }
  claim if succeeds {
    any file_details.metadata_in(top, path) returned some(now) {
      top.name == @to.folder.name
        and path == step.path
        and ((step.existing is some(was) and versions.are_same(now, was))
          or standing.was_current(@from, @to, step.path, step.original, now, terms))
    }
  }

  // Nothing is written, and a file that has another name isn't altered at all.
  claim never uses files except [files.read, Pair.judge, permissions.renew]
  claim before permissions.renew(_, to, renewed, _, _) {
    to.name == @to.folder.name
      and renewed == step.path
      and any file_details.metadata_in(top, path) returned some(now) {
        top.name == to.name and path == renewed and now.links == 1
      }
  }

  versions.check_unchanged(@from.folder.open(step.path), step.original)

  // The copy also seems changed if it has gained or lost a name, as it may have in this run.
  existing = @to.metadata(step.path)
  pair = Pair { from: @from, to: @to, path: step.path, original: step.original, existing }
  is_as_planned = step.existing is some(was) and versions.are_same(existing, was)
  if not is_as_planned {
    if pair.judge(terms) is not :current { fail @to.folder.error(step.path, :changed) }

    @folders.check_above(@to, step.path)  // Comparing may have taken long.
  }

  has_permissions = pair.copy_has_another_name()
    or permissions.renew(@from.folder, @to.folder, step.path, step.original, existing)
  FinishedFile { metadata: @to.metadata(step.path), has_permissions }
}

// Whether the step has been carried out. The claims of copy_file and pass_over say what that means
// for a file.
pub spec fn is_done(step: Step, from: Source, to: Destination) -> Bool {
  match step.work {
    :folder(_) | :current(:folder(_)) => any Destination.make_folder(asked, path) returned _ {
      identical(asked, to) and path == step.path
    }
    :link(target) => to.has_published(step.path)
      and any Destination.new_draft_link(_, made) returned _ { made == target }
    :file(work, _) => to.has_published(step.path)
      and any Copier.copy_file(copier, copied, how) returned _ {
        identical(copier.from, from) and identical(copier.to, to) and copied == step and how == work
      }
    :current(:file(terms)) => any Copier.pass_over(copier, passed, how) returned _ {
      identical(copier.from, from) and identical(copier.to, to) and passed == step and how == terms
    }
    :current(:link(target)) => any Destination.has_link(asked, path, found) returned true {
      identical(asked, to) and path == step.path and found == target
    }
  }
}

fn Outcome.add_file(edit self, step: Step, file: FinishedFile) {
  if not file.has_permissions { @inexact.push(step.path) }
  @done.push(report.file_item(step, report.sizes_of(file.metadata)))
}

fn Copier.run_step(edit self, step: Step) {
  claim if succeeds { is_done(step, @from, @to) }

  @folders.check_above(@to, step.path)
  match step.work {
    :folder(found) => @folders.add(@to, step.path, found)
    :file(work, _) => {
      file = @to.drafting(step.path, () => @copy_file(step, work))
      @outcome.add_file(step, file)
    }
    :link(target) => {
      @to.drafting(step.path, () => {
        @to.new_draft_link(target)
        @to.publish(step.path, @replaces(step))
      })

      @outcome.done.push(report.link_item(step))
    }
    :current(:folder(found)) => @folders.add(@to, step.path, found)
    :current(:file(terms)) => {
      file = @pass_over(step, terms)
      @outcome.add_file(step, file)
    }
    :current(:link(target)) => {
      if not @to.has_link(step.path, target) { fail @to.folder.error(step.path, :changed) }

      @outcome.done.push(report.link_item(step))
    }
  }
}

// Returns false if the permissions should have been passed on, and couldn't be.
fn seal_folder(original: io.Folder, folder: io.Folder, takes_permissions: Bool) -> Bool {
  is_exact = not takes_permissions
    or permissions.pass_on(original, folder, file_details.metadata_of(original))
  folder.sync()
  is_exact
}

fn Copier.finish_folder(edit self, path: Str, takes_permissions: Bool) {
  failure = problem.attempt(() => {
    is_exact = if path.is_empty() {
      seal_folder(@from.folder, @to.folder, takes_permissions)
    } else {
      seal_folder(@from.folder.subfolder(path), @folders.open(@to, path), takes_permissions)
    }

    if not is_exact { @outcome.inexact.push(path) }
  })

  if failure is some(message) { @outcome.failures.push(message) }
}

// A step that fails doesn't stop the others.
pub fn run(from: Source, to: Destination, plan: Plan) -> Outcome {
  // Nothing is replaced unless the user asked, and nothing but the draft is ever removed.
  claim if not plan.request.may_replace { io.Folder.rename never called }
  claim before io.Folder.remove(_, path, _) { path == draft_name }

  // Only what the plan found is replaced, and so never a copy that took a free name in this run.
  claim before io.Folder.rename(_, _, path, _, _) {
    any step in plan.steps { step.path == path and step.existing is not none }
  }

  // What's current never gets a new copy.
  claim before Destination.publish(_, path, _) {
    any step in plan.steps { step.path == path and step.work is not :current(_) }
  }

  // Only what has a step is made or altered, so DEST keeps what it has under an excluded name.
  claim before Destination.make_folder(_, path) {
    any step in plan.steps { step.path == path }
  }

  claim before permissions.renew(_, _, path, _, _) {
    any step in plan.steps { step.path == path }
  }

  claim before Copier.finish_folder(_, path, _) {
    path == "" or any step in plan.steps { step.path == path }
  }

  // Nothing is made or renewed in a folder without a check that it isn't someone else's.
  claim before Destination.make_folder(_, path) { found_own_folders(path) }
  claim before Destination.publish(_, path, _) { found_own_folders(path) }
  claim before permissions.renew(_, _, path, _, _) { found_own_folders(path) }

  // If no failure is reported, every step has been carried out.
  claim if result.failures.is_empty() {
    every step in plan.steps { is_done(step, from, to) }
  }

  var copier = Copier { from, to, may_replace: plan.request.may_replace }, unfinished = List<Step>()
  for index, step in plan.steps {
    invariant if copier.outcome.failures.is_empty() {
      every earlier in plan.steps[..index] { is_done(earlier, from, to) }
    }

    if tasks.is_canceled() {
      copier.outcome.failures.push("stopped before the copy was finished")
      break
    }

    if problem.attempt(() => copier.run_step(step)) is some(message) {
      copier.outcome.failures.push(message)
    } else if step.original.kind is :folder {
      unfinished.push(step)
    }
  }

  // Folders are finished last, since adding a file to one changes its time.
  as_cleanup(() => {
    for step in reverse unfinished {
      copier.finish_folder(step.path, step.existing is none or copier.may_replace)
    }

    copier.finish_folder("", to.is_new)
  })

  // Each step in someone else's folder fails in the same words.
  copier.outcome.failures = Set.of(copier.outcome.failures).keys()
  take copier.outcome
}
