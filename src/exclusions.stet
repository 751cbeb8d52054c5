// Decides which names the user has asked to leave out.
import glob

pub type Exclusions { wildcards: List<Text> = [] }

// A pattern is for one name, and not for a path.
pub fn is_pattern(text: Str) -> Bool { not text.is_empty() and not text.has('/') }

// Only `*` is special in a pattern, so the other two characters that glob knows are escaped.
pub fn Exclusions.new(patterns: [Text]) -> Exclusions {
  Exclusions { wildcards: patterns.map(pattern => pattern.replace(`\`, `\\`).replace("?", `\?`)) }
}

// Whether some pattern matches the whole of `name`.
pub fn Exclusions.has(self, name: Str) -> Bool {
  claim never panics
  claim terminates

  @wildcards.any(wildcard => glob.matches_wildcard(wildcard, name))
}
