// Helpers for the tests that run on a fake disk, where s is the source and d the destination.
import file_details
import io
import tasks
import unix { Metadata }
import ./destination
import ./exclusions { Exclusions }
import ./file_work { FileWork }
import ./plan { Plan, Request }
import ./planner
import ./source { Source }
import ./space { Geometry }

pub fn metadata(path: Path) -> Metadata {
  file_details.metadata(path, follow: false) else panic("it's missing")
}

pub fn empty_source(path: Path) -> Source {
  io.make_folders(path)
  source.open(path)
}

pub const replacing = Request { may_replace: true }
pub const refreshing = Request { may_replace: true, refresh: :times }

pub fn excluding(patterns: [Text], may_replace: Bool = false) -> Request {
  Request { may_replace, exclusions: Exclusions(patterns) }
}

pub fn planned(request: Request = Request {}, keeps_holes: Bool = true) -> Plan {
  from = source.open("s")
  planner.make(from, destination.open("d", from), Geometry { block_size: 4, keeps_holes }, request)
}

// The plan waits for 2 s at the first file that has only just been made. `change` is called then.
pub fn planned_during(request: Request = Request {}, change: fn() fails io.Error) -> Plan {
  tasks.all(
    () => planned(request),
    () => {
      _ = tasks.sleep(1s)
      change()
    },
  ).0
}

pub fn file_in(made: Plan, path: Str) -> FileWork {
  step = made.steps.first_where(step => step.path == path) else panic("no such step")
  :file(work, _) = step.work else panic("not a file")
  work
}

pub fn paths_of(made: Plan) -> List<Text> { made.steps.map(step => step.path) }

pub type Nuisance = unreadable_file | unreadable_folder | bad_policy | too_long | link | pipe

pub fn Nuisance.make_at(self, path: Path) {
  match self {
    :unreadable_file | :too_long => io.save(path, [1, 2])
    :unreadable_folder | :bad_policy => io.make_folders(path)
    :link => file_details.make_symlink("a", path)
    :pipe => file_details.make_pipe(path, 0o600)
  }

  if self is :unreadable_file | :unreadable_folder { file_details.chmod(path, 0) }
  if self is :bad_policy { io.save("{path}/.holecopy", "fil") }
}
