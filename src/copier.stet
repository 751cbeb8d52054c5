// Carries out a plan.
import file_details
import io
import ./destination { Destination }
import ./plan { FileWork, Plan, Step }
import ./problem
import ./report { Row }
import ./source { Source }
import ./transfer

pub data Outcome { copied: List<Row> = [], failures: List<Text> = [] }

fn copy_file(from: Source, to: Destination, step: Step, work: FileWork, may_replace: Bool) -> Row {
  // The plan's layout only describes the file as it was then.
  original = from.folder.open(step.path)
  source.check_unchanged(original, step.original)

  draft = to.new_draft()
  transfer.copy_contents(original, draft, work.layout)
  source.check_unchanged(original, step.original)
  draft.sync()
  if work.policy is :fill and to.has_holes(draft, work.layout.length) {
    fail problem.at(
      to.folder,
      step.path,
      "it has to be fully allocated, but the disk left holes in it",
    )
  }

  copied = report.sizes_of(file_details.metadata_of(draft))
  to.publish(step.path, may_replace)
  Row {
    path: step.path,
    policy: work.policy.word(),
    original: report.sizes_of(step.original),
    copied,
  }
}

fn run_step(from: Source, to: Destination, step: Step, may_replace: Bool, edit copied: List<Row>) {
  match step.work {
    :folder => to.folder.make_folders(step.path, durable: false)
    :file(work) =>
      copied.push(to.drafting(step.path, () => copy_file(from, to, step, work, may_replace)))
  }
}

// A step that fails doesn't stop the others.
pub fn run(from: Source, to: Destination, plan: Plan) -> Outcome {
  var outcome = Outcome {}, folders: List<Text> = [""]
  for step in plan.steps {
    if problem.attempt(
      () => run_step(from, to, step, plan.request.may_replace, edit outcome.copied)
    ) is some(message) {
      outcome.failures.push(message)
      continue
    }

    if step.work is :folder { folders.push(step.path) }
  }

  for path in reverse folders {
    to.folder.sync(path) catch e { outcome.failures.push(e.unquoted()) }
  }

  outcome
}
