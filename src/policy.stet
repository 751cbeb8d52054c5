// Reads the file in which a folder says what's to be done with holes.
import io
import settings { SizeBase }
import system
import ./problem
import ./zeros { RunLength }

pub const file_name = ".holecopy"

const default_min_run = 64 << 10

pub type Policy = keep | dig(min_run: RunLength) | fill

pub Policy is Shown, FromText {
  misfit = "must be keep, dig, \"dig SIZE\" or fill"

  fn text(self) -> Text {
    if self is :dig(min_run) { "dig {min_run}" } else { @word() }
  }

  fn read(text: Str) -> Policy? {
    match text.words().list() {
      ["keep"] => :keep
      ["dig"] => :dig(default_min_run)
      ["dig", size] => :dig(try RunLength.of(try SizeBase.binary.parse_size(size)))
      ["fill"] => :fill
      else => none
    }
  }
}

pub fn Policy.word(self) -> Str {
  match self {
    :keep => "keep"
    :dig(_) => "dig"
    :fill => "fill"
  }
}

// Subfolders inherit `policy`. `marked` names the files in this folder that are fully allocated.
pub data FolderRules { policy: Policy, marked: Set<Text> = Set() }

pub fn FolderRules.policy_for(self, name: Str) -> Policy {
  claim result == if @marked.has(name) { :fill } else { @policy }

  if @marked.has(name) { :fill } else { @policy }
}

pub table Mistake | message: Str {
  unknown_line    | "expected keep, dig, dig SIZE, fill or allocated NAME"
  second_policy   | "a folder has only one policy"
}

pub data BadLine { number: Int, mistake: Mistake }

pub fn parse(text: Str, inherited: Policy) -> FolderRules {
  var own: Policy? = none, marked = Set<Text>()
  for index, whole_line in text.trim_prefix("\u{feff}").lines() {
    line = whole_line.trim()
    if line.is_empty() or line.starts_with("#") { continue }

    // A name is the whole rest of its line, since it may have spaces or a # in it.
    if line.strip_prefix("allocated ") is some(name) {
      _ = marked.add(name.trim())
      continue
    }

    policy = Policy.read(line) else fail BadLine { number: index + 1, mistake: :unknown_line }
    if own is not none { fail BadLine { number: index + 1, mistake: :second_policy } }
    own = policy
  }

  FolderRules { policy: own else inherited, marked }
}

// Reads the policy file at `path` below `top`.
pub fn load(top: io.Folder, path: Str, inherited: Policy) -> FolderRules {
  text = system.decode_file_name(top.read(path))
  parse(text, inherited) catch bad {
    fail problem.at(top, path, "line {bad.number}: {bad.mistake.message}")
  }
}
