// These tests run the real main on a simulated machine, whose disk can't keep holes.
import server/scenarios { CommandResult, read_file, run_command, write_file }
import ./fakes { FakeKernel }
import ./kernel { Kernel }

with Kernel = FakeKernel {}

fn with_tool(scene: fn()) {
  scenarios.run(main, autostart: false, files: [("s/a", "one\0\0"), ("s/sub/b", "\0two")], scene)
}

fn refused(message: Str) -> CommandResult {
  CommandResult { exit_code: 2, stderr: "holecopy: {message}\n" }
}

test "a tree is copied" with scenarios {
  with_tool(() => {
    expect run_command("s d").exit_code == 0
    expect read_file("d/a") == "one\0\0" and read_file("d/sub/b") == "\0two"
  })
}

test "operands that make no sense are refused" with scenarios {
  with_tool(() => {
    expect run_command("missing d") == refused("missing: no such file or folder")
    expect run_command("s/a d") == refused("s/a: it isn't a folder")
    expect run_command("s no/d") == refused("no/d: no such file or folder")
    expect run_command("s s/d") == refused(destination.Refusal.overlaps.message)
    expect run_command("s").exit_code == 2
  })
}
