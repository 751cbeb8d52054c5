// holecopy [OPTIONS] SOURCE DEST
import cli
import file_details
import io
import sockets { Signals }
import system { Disk }
import unix { FileControl }
import ./copier
import ./destination { Destination }
import ./exclusions { Exclusions }
import ./kernel
import ./permissions
import ./plan { Plan }
import ./planner
import ./policy { Policy }
import ./probe
import ./problem { Problem }
import ./report { Item, Stage, Units }
import ./room
import ./source { Source }
import ./space { Free }

// Copies the folder SOURCE to DEST, keeping the holes in its files.
data Options {
  source: cli.File,
  destination: cli.File,
  policy: Policy = :keep,      // keep, dig, "dig SIZE" or fill, where no .holecopy file says
  replace: Bool,               // replace files that DEST already has
  refresh: Bool,               // the same, but pass over those that are current
  by_content: Bool,            // with --refresh, compare bytes in place of times
  brief: Bool,                 // with --refresh, list only what's copied, and why
  exclude: List<cli.AnyText>,  // leave out each name that matches, where * is any run of characters
  dry_run: Bool,               // say whether the copy would fit, and copy nothing
  bytes: Bool,                 // give sizes exactly, in bytes
}
  where not (replace and refresh), "--replace can't go with --refresh",
    refresh or not by_content, "--by-content needs --refresh",
    refresh or not brief, "--brief needs --refresh",
    exclude.all(pattern => exclusions.is_pattern(pattern.text())),
    "a pattern for --exclude can't be empty or have a /"

Options is cli.Cli {
  source as "SOURCE",
  destination as "DEST",
  dry_run as "-n --dry-run",
  bytes as "-b --bytes",
  exclude as "--exclude PATTERN"
}

fn Options.request(self) -> plan.Request {
  plan.Request {
    policy: @policy,
    may_replace: @replace or @refresh,
    refresh: if not @refresh { none } else if @by_content { :contents } else { :times },
    exclusions: Exclusions(@exclude.map(pattern => pattern.text())),
  }
}

fn Options.units(self) -> Units {
  if @bytes { :exact } else { :rounded }
}

table Ending          | exit_code: u8 {
  copied              | 0
  would_fit           | 0
  incomplete          | 1
  would_be_incomplete | 1
  refused             | 2
  no_room             | 3
}

const busy_reason = "it has changed while the copy was planned, or is open for writing"

fn warn(message: Str) { Log.line("holecopy: {system.unquoted_line(message)}") }

fn print_report(items: [Item], stage: Stage, excluded: Size, options: Options) {
  Console.print(
    if options.brief {
      report.brief(items, stage, excluded)
    } else {
      report.table_of(items, stage, options.refresh, excluded, options.units())
    }
  )
}

fn copy_if_it_fits(
  from: Source,
  to: Destination,
  planned: Plan,
  free: Free,
  options: Options,
) -> Ending {
  claim if result.exit_code == 0 { planned.busy.is_empty() }
  claim if result is :copied {
    every step in planned.steps { copier.is_done(step, from, to) }
  }

  claim if options.dry_run { copier.run never called }
  claim before copier.run(_, _, started) {
    identical(started, planned)
      and planned.problems.is_empty()
      and space.judge(room.need(planned), free) is :fits
  }

  // A copy that has no problems and fits isn't refused.
  claim if not options.dry_run
      and planned.problems.is_empty()
      and space.judge(room.need(planned), free) is :fits {
    copier.run called
  }

  for path in planned.skipped {
    warn("{from.folder.name_of(path)}: skipped, as it isn't a file, a folder or a link")
  }

  for path in planned.busy {
    warn("{from.folder.name_of(path)}: {busy_reason}, so it's left out")
  }

  for problem in planned.problems { warn(problem) }
  if not planned.problems.is_empty() { return :refused }

  need = room.need(planned)
  most = room.need_if_none_freed(planned)
  if not (options.brief and report.plainly_fits(need, most, free)) {
    Console.print("{report.forecast(planned.disk, need, most, free, options.units())}\n")
  }

  if space.judge(need, free) is not :fits {
    print_report(report.planned_items(planned), :planned, planned.excluded, options)
    warn("the copy won't fit, so nothing was copied")
    return :no_room
  }

  if options.dry_run {
    print_report(report.planned_items(planned), :planned, planned.excluded, options)
    return if planned.busy.is_empty() { :would_fit } else { :would_be_incomplete }
  }

  outcome = copier.run(from, to, planned)
  print_report(outcome.done, :finished, planned.excluded, options)
  for path in outcome.inexact {
    warn("{to.folder.name_of(path)}: its permissions or time couldn't be kept")
  }

  for failure in outcome.failures { warn(failure) }
  if outcome.failures.is_empty() and planned.busy.is_empty() { :copied } else { :incomplete }
}

// Runs work that can only fail before anything is copied.
fn ending_of(work: fn() -> Ending fails io.Error | Problem) -> Ending {
  work() catch failure {
    match failure {
      io.Error(error) => {
        warn(error.unquoted())
        if error.reason is :full { :no_room } else { :refused }
      }
      Problem(found) => {
        warn(found.message)
        :refused
      }
    }
  }
}

// Whether a plan with no problems and no busy files has been made for these two folders, and each
// of its steps is done.
spec fn is_copied(source_path: Path, destination_path: Path) -> Bool {
  any planner.make(from, to, _, _) returned planned {
    (any source.open(path) returned opened {
      identical(path, source_path) and identical(opened, from)
    })
      and (any destination.open(path, _, _) returned opened {
        identical(path, destination_path) and identical(opened, to)
      })
      and planned.problems.is_empty()
      and planned.busy.is_empty()
      and every step in planned.steps { copier.is_done(step, from, to) }
  }
}

fn run(source_path: Path, destination_path: Path, options: Options) -> Ending {
  claim if succeeds and result.exit_code == 0 and not options.dry_run {
    is_copied(source_path, destination_path)
  }

  // The estimate is for the disk that was probed, and is compared with the room in DEST.
  claim before copier.run(_, to, planned) {
    (any probe.geometry(probed) returned disk { identical(probed, to) and planned.disk == disk })
      and any probe.free_room(path) returned free {
        identical(path, destination_path) and space.judge(room.need(planned), free) is :fits
      }
  }

  from = source.open(source_path)
  request = options.request()
  to = destination.open(destination_path, from, request.exclusions)
  ending = ending_of(() => {
    planned = planner.make(from, to, probe.geometry(to), request)
    copy_if_it_fits(from, to, planned, probe.free_room(destination_path), options)
  })

  // The folder had to be there to be probed, but nothing has been copied into it.
  if to.is_new and ending is :would_fit | :would_be_incomplete | :refused | :no_room {
    _ = as_cleanup(() => io.remove_folder_if_empty(destination_path))
  }

  ending
}

fn main() -> u8 {
  // Exit code 0 means that everything was copied, unless it's a dry run or --help.
  claim if result == 0 {
    cli.read<Options> failed _ or any cli.read<Options>(_, _, _, _, _) returned options {
      options.dry_run or is_copied(options.source.path(), options.destination.path())
    }
  }

  // Only --replace and --refresh let a rename replace anything, and nothing is copied in a dry run.
  claim before io.Folder.rename(_, _, _, _, _) {
    any cli.read<Options>(_, _, _, _, _) returned options { options.replace or options.refresh }
  }

  claim before copier.run(_, _, _) {
    any cli.read<Options>(_, _, _, _, _) returned options { not options.dry_run }
  }

  // Nothing is passed over without --refresh, and --by-content is never judged by times.
  claim before planner.make(_, _, _, request) {
    any cli.read<Options>(_, _, _, _, _) returned options {
      (request.refresh is not none) == options.refresh
        and (request.refresh is some(:contents)) == options.by_content
    }
  }

  // The patterns are those on the command line.
  claim before planner.make(_, _, _, request) {
    any cli.read<Options>(_, _, _, _, _) returned options {
      request.exclusions == Exclusions(options.exclude.map(pattern => pattern.text()))
    }
  }

  // Only the draft is removed or renamed, or a DEST that's empty, and only a new file is written.
  claim before io.Folder.remove(_, path, _) { path == destination.draft_name }
  claim before io.Folder.rename(_, from, _, _, _) { from == destination.draft_name }
  claim before io.Folder.rename_new(_, from, _, _, _) { from == destination.draft_name }
  claim before io.Folder.create_new(_, path, _, _, _) { path == destination.draft_name }
  claim before FileControl.any_link_in(_, _, name) { name == destination.draft_name.bytes }
  claim never uses Destination.publish except [copier.run]
  claim never uses files except [
    files.read,
    kernel.Kernel,
    file_details.make_folder,
    io.remove_folder_if_empty,
    io.Folder.open_to_edit,
    io.Folder.lock,
    Destination.make_folder,
    io.Folder.create_new,
    FileControl.any_link_in,
    io.Folder.remove,
    Destination.publish,
    io.File.write_at,
    io.File.resize,
    Disk.reserve,
    permissions.pass_on,
    permissions.renew,
    io.File.sync,
    io.Folder.sync,
    io.sync_parent,
  ]

  options = cli.read<Options>("holecopy") catch e { return cli.report(e) }

  // A draft may be huge, so it's worth removing after Ctrl-C.
  (ending, received) = sockets.until_signal([:int, :term, :hup], 30s, () => {
    ending_of(() => run(options.source.path(), options.destination.path(), options))
  })

  if received is some(signal) { Signals.exit_with_signal(signal) }
  ending.exit_code
}
