// Carries out a plan.
import io
import ./destination { Destination }
import ./plan { FileWork, Plan, Step }
import ./source { Source }
import ./transfer

pub data Outcome { failures: List<io.Error> = [] }

fn copy_file(from: Source, to: Destination, step: Step, work: FileWork) {
  // The plan's layout only describes the file as it was then.
  original = from.folder.open(step.path)
  source.check_unchanged(original, step.original)

  draft = to.new_draft()
  transfer.copy_contents(original, draft, work.layout)
  source.check_unchanged(original, step.original)
  draft.sync()
  to.publish(step.path)
}

fn run_step(from: Source, to: Destination, step: Step) {
  match step.work {
    :folder => to.folder.make_folders(step.path, durable: false)
    :file(work) => to.drafting(step.path, () => copy_file(from, to, step, work))
  }
}

// A step that fails doesn't stop the others.
pub fn run(from: Source, to: Destination, plan: Plan) -> Outcome {
  var outcome = Outcome {}, folders: List<Text> = [""]
  for step in plan.steps {
    run_step(from, to, step) catch e {
      outcome.failures.push(e)
      continue
    }

    if step.work is :folder { folders.push(step.path) }
  }

  for path in reverse folders {
    to.folder.sync(path) catch e { outcome.failures.push(e) }
  }

  outcome
}
