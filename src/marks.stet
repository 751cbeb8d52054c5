// Decides which files in a folder are marked as fully allocated, by a line `allocated NAME` in its
// policy file on either side. A mark has these effects:
// - The file's policy is `fill`, so it's written from end to end, and isn't current with holes.
// - A link can't replace it, which is one of the clashes in src/clashes.stet.
// - A run is refused if a mark in the source names no file, or if the run would lose one that the
//   destination has.
import file_details
import ./destination { Destination }
import ./exclusions { Exclusions }
import ./paths { joined, path_below }
import ./policy { FolderRules, Policy }
import ./problem
import ./source { Source }

// A folder, with the `names` that the source has in it and those `taken` in the destination.
pub data Listing {
  from: read Source,
  to: read Destination,
  folder: Str,
  names: [Text],
  taken: read Set<Text>,
}

pub spec fn lacks_policy_file(to: Destination, folder: [u8]) -> Bool {
  any file_details.metadata_in(top, path) returned none {
    top.name == to.folder.name and path == joined(folder, policy.file_name)
  }
}

// The source's policy, with the marks of both sides. The policy files are read even if their name
// is excluded.
pub fn Listing.rules(self, excluded: Exclusions, inherited: Policy) -> FolderRules {
  claim if succeeds and @names.has(policy.file_name) {
    policy.has_marks_of(result.marked, @from.folder, joined(@folder, policy.file_name))
  }

  claim if succeeds {
    lacks_policy_file(@to, @folder)
      or policy.has_marks_of(result.marked, @to.folder, joined(@folder, policy.file_name))
  }

  own = @source_rules(excluded, inherited)
  theirs = @destination_marks()
  if @names.has(policy.file_name) and not excluded.has(policy.file_name) {
    @check_none_lost(theirs.difference(own.marked))
  }

  FolderRules { policy: own.policy, marked: own.marked.union(theirs) }
}

fn Listing.policy_path(self) -> Text { path_below(@folder, policy.file_name) }

fn Listing.source_rules(self, excluded: Exclusions, inherited: Policy) -> FolderRules {
  claim if succeeds and @names.has(policy.file_name) {
    policy.has_marks_of(result.marked, @from.folder, joined(@folder, policy.file_name))
  }

  if not @names.has(policy.file_name) { return FolderRules { policy: inherited } }

  rules = @from.load_policy(@policy_path(), inherited)
  @check_all_are_files(rules.marked, excluded)
  rules
}

// The rest of the destination's policy file is about copies from there, so it's ignored.
fn Listing.destination_marks(self) -> Set<Text> {
  claim if succeeds {
    lacks_policy_file(@to, @folder)
      or policy.has_marks_of(result, @to.folder, joined(@folder, policy.file_name))
  }

  path = @policy_path()
  if file_details.metadata_in(@to.folder, path) is none { return Set() }

  policy.load(@to.folder, path, :keep).marked
}

// Whether a folder could list it, as it couldn't ./a or `..`.
fn is_name(text: Str) -> Bool { not text.has('/') and text != "." and text != ".." }

// After a typo or a rename, the file that was meant would quietly gain holes. But an excluded name
// may be missing, as it is from a backup.
fn Listing.check_all_are_files(self, marked: Set<Text>, excluded: Exclusions) {
  listed = Set.of(@names)
  for name in marked {
    if is_name(name) and excluded.has(name) { continue }

    is_file = listed.has(name) and @from.folder.stat(path_below(@folder, name))?.kind == :file
    if not is_file {
      fail problem.at(
        @from.folder,
        @policy_path(),
        "{name} is marked, but isn't a file in this folder",
      )
    }
  }
}

// Once the source's policy file has replaced the destination's, the next run would know nothing of
// the `dropped` marks, which only the old one had.
fn Listing.check_none_lost(self, dropped: Set<Text>) {
  copied = Set.of(@names)
  lost = dropped.keys().first_where(name => copied.has(name) or @taken.has(name)) else return
  advice = if copied.has(lost) {
    "Mark it in the source too, or unmark it here"
  } else {
    "Unmark it here, or move it away"
  }

  fail problem.at(@to.folder, @policy_path(), "{lost} would lose its mark. {advice}")
}
