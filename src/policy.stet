// Reads the file in which a folder says what's to be done with holes.
import io
import settings { SizeBase }
import system
import ./problem
import ./zeros { RunLength }

pub const file_name = ".holecopy"

// This holds millions of marks. Without a limit, a sparse file of that name would use up the
// memory.
const max_file_bytes = 64 << 20

const default_min_run = 64 << 10

pub type Policy = keep | dig(min_run: RunLength) | fill

pub Policy is Shown, FromText {
  misfit = "must be keep, dig, \"dig SIZE\" or fill"

  fn text(self) -> Text {
    if self is :dig(min_run) { "dig {min_run}" } else { @word() }
  }

  fn read(text: Str) -> Policy? {
    match text.words().list() {
      ["keep"] => :keep
      ["dig"] => :dig(default_min_run)
      ["dig", size] => :dig(try RunLength.of(try SizeBase.binary.parse_size(size)))
      ["fill"] => :fill
      else => none
    }
  }
}

pub fn Policy.word(self) -> Str {
  match self {
    :keep => "keep"
    :dig(_) => "dig"
    :fill => "fill"
  }
}

// Subfolders inherit `policy`. `marked` names the files in this folder that are fully allocated.
pub data FolderRules { policy: Policy, marked: Set<Text> = Set() }

pub fn FolderRules.policy_for(self, name: Str) -> Policy {
  claim result == if @marked.has(name) { :fill } else { @policy }

  if @marked.has(name) { :fill } else { @policy }
}

pub table Mistake | message: Str {
  unknown_line    | "expected keep, dig, dig SIZE, fill or allocated NAME"
  second_policy   | "a folder has only one policy"
}

pub data BadLine { number: Int, mistake: Mistake }

// Whether the line is `allocated NAME`, give or take the spaces around it and its name.
spec fn line_marks(line: [u8], name: [u8]) -> Bool {
  line.trim().starts_with("allocated ") and line.trim()[10..].trim() == name
}

// A byte-order mark isn't part of the first line.
spec fn lines_of(text: [u8]) -> List<List<u8>> {
  lines = text.line_list()
  if lines.size > 0 and lines[0].starts_with("\u{feff}") {
    [lines[0][3..]] + lines[1..]
  } else {
    lines
  }
}

spec fn text_marks(text: [u8], name: [u8]) -> Bool {
  any line in lines_of(text) { line_marks(line, name) }
}

// A name is the whole rest of its line, since it may have spaces or a # in it.
fn marked_name(line: Str) -> Str? { line.trim().strip_prefix("allocated ")?.trim() }

pub fn parse(text: Str, inherited: Policy) -> FolderRules {
  // Every mark is found, and no other name is marked.
  claim if succeeds {
    every name: Text { result.marked.has(name) == text_marks(text, name) }
  }

  var own: Policy? = none, marked = Set<Text>()
  lines = text.lines()
  for index, whole_line in lines {
    invariant every name: Text {
      marked.has(name) == any line in lines[..index] { line_marks(line, name) }
    }

    line = whole_line.trim()
    if line.is_empty() or line.starts_with("#") { continue }

    if marked_name(whole_line) is some(name) {
      _ = marked.add(name)
      continue
    }

    policy = Policy.read(line) else fail BadLine { number: index + 1, mistake: :unknown_line }
    if own is not none { fail BadLine { number: index + 1, mistake: :second_policy } }
    own = policy
  }

  FolderRules { policy: own else inherited, marked }
}

// Whether a policy file with these bytes has the line `allocated NAME`.
pub spec fn file_marks(bytes: [u8], name: [u8]) -> Bool {
  text_marks(system.escaped_name(bytes), name)
}

// Whether the policy file at `path` below `top` has been read, and all its marks are in `marked`.
pub spec fn has_marks_of(marked: Set<Text>, top: io.Folder, path: [u8]) -> Bool {
  any io.Folder.read(folder, asked, _) returned bytes {
    folder.name == top.name and asked == path and every name: Text {
      if file_marks(bytes, name) { marked.has(name) }
    }
  }
}

// Reads the policy file at `path` below `top`.
pub fn load(top: io.Folder, path: Str, inherited: Policy) -> FolderRules {
  claim if succeeds { has_marks_of(result.marked, top, path) }

  text = system.decode_file_name(top.read(path, max_file_bytes))
  parse(text, inherited) catch bad {
    fail problem.at(top, path, "line {bad.number}: {bad.mistake.message}")
  }
}
