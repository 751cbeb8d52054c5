test "a folder that names no policy inherits one" {
  expect parse("", :fill).policy == :fill
  expect parse("# a comment\n\nallocated a\n", :fill).policy == :fill
  expect parse("\u{feff} keep \r\n", :fill).policy == :keep
}

test "a mark beats the folder's policy, wherever it's written" {
  rules = parse("allocated  my disk #2.img\nkeep\nallocated b", :keep)
  expect rules.policy_for("my disk #2.img") == :fill and rules.policy_for("b") == :fill
  expect rules.policy_for("my") == :keep
}

test "a mark may follow a byte-order mark, and have any spaces or line ending around it" {
  text =
    each("\u{feff}allocated db", "# disks\r\n\tallocated   db \r\n", "allocated db\nallocated db")
  expect parse(text, :keep).marked == Set.of(["db"])
}

test "a line that isn't understood is refused, since it may have been meant as a mark" {
  line = each(
    "alocated a",
    "allocated",
    "allocated ",
    "fill a",
    "Fill",
    "dig 0",
    "dig -1",
    "dig big",
    "dig 1M 2M",
  )
  expect parse("# disks\n{line}", :keep) fails BadLine { number: 2, mistake: :unknown_line }
  expect parse("keep\n\nfill", :keep) fails BadLine { number: 3, mistake: :second_policy }
}

test "dig may say how long a run has to be" {
  expect parse("dig", :keep).policy == :dig(65_536)
  expect parse("dig 2M", :keep).policy == :dig(2 << 20)
  expect parse("dig\nallocated a", :keep).policy_for("a") == :fill
}

test "a policy reads back as it prints" (policy: Policy) {
  expect Policy.read("{policy}") == policy
}
