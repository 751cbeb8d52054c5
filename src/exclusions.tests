import system

fn matches(pattern: Str, name: Str) -> Bool { Exclusions([pattern]).has(name) }

test "a pattern has to match the whole name, in the same case" {
  expect matches("*.vswp", each("disk.vswp", ".vswp", ".disk.vswp", "a\n.vswp"))
  expect not matches("*.vswp", each("disk.vswp.txt", "LOUD.VSWP", "vswp"))
  expect not matches("disk", each("disk.img", "a disk"))
  expect matches("ab*ba", "abba") and not matches("ab*ba", "aba")
}

test "what's special to a shell only matches itself" {
  pattern = each("?", "[a]", `{a,b}`, `\a`, `a\`, "!b")
  expect matches(pattern, pattern) and not matches(pattern, "a")
}

test "any one of the patterns will do, and without any nothing is excluded" {
  expect Exclusions(["a", "b*"]).has(each("a", "bc"))
  expect not Exclusions(["a", "b*"]).has("ab") and not Exclusions([]).has("a")
}

test "a byte that isn't UTF-8 doesn't match part of a character" {
  pattern = system.decode_file_name(['*', 0xa9])
  expect matches(pattern, system.decode_file_name(['a', 0xa9])) and not matches(pattern, "é")
}

test "many stars don't take long" { expect not matches("{"*a".repeat(100)}*b*", "a".repeat(255)) }

// A slow, plain matcher: `*` takes any run of characters, and any other character only itself.
fn plainly_matches(pattern: [Char], name: [Char]) -> Bool {
  if pattern.is_empty() { return name.is_empty() }

  if pattern[0] != '*' {
    return name.first() == pattern[0] and plainly_matches(pattern[1..], name[1..])
  }

  for taken in 0..=name.size {
    if plainly_matches(pattern[1..], name[taken..]) { return true }
  }

  false
}

fn words_up_to(length: Int) -> List<Text> {
  if length == 0 { return [""] }

  letters = ["a", "é", "*", "?", `\`]
  [""] + words_up_to(length - 1).flat_map(word => letters.map(letter => "{word}{letter}"))
}

test "every short pattern matches just the names that it should" {
  names = words_up_to(4)
  for pattern in words_up_to(4) {
    for name in names {
      expect matches(pattern, name) == plainly_matches(pattern.char_list(), name.char_list())
    }
  }
}
