// holecopy SOURCE DEST
import cli
import io
import system
import ./copier
import ./destination
import ./plan
import ./source

// Copies the folder SOURCE to DEST, keeping the holes in its files.
data Options { source: cli.File, destination: cli.File }

Options is cli.Cli { source as "SOURCE", destination as "DEST" }

table Ending | exit_code: u8 {
  done       | 0
  incomplete | 1
  refused    | 2
}

fn warn(message: Str) { Log.line("holecopy: {system.unquoted_line(message)}") }

fn run(source_path: Path, destination_path: Path) -> Ending {
  from = source.open(source_path)
  to = destination.open(destination_path, from.real_path)

  planned = plan.make(from)
  for path in planned.skipped {
    warn("{from.folder.name_of(path)}: skipped, as it isn't a file or a folder")
  }

  for problem in planned.problems { warn(problem) }
  if not planned.problems.is_empty() { return :refused }

  outcome = copier.run(from, to, planned)
  for failure in outcome.failures { warn(failure.unquoted()) }
  if outcome.failures.is_empty() { :done } else { :incomplete }
}

fn main() -> u8 {
  options = cli.read<Options>("holecopy") catch e { return cli.report(e) }
  ending = run(options.source.path(), options.destination.path()) catch e {
    match e {
      io.Error(error) => warn(error.unquoted())
      destination.Refusal(refusal) => warn(refusal.message)
    }

    Ending.refused
  }

  ending.exit_code
}
