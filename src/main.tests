// These tests run the real main on a simulated machine, whose disk can't keep holes.
import server/scenarios { CommandResult, main_host, read_file, run_command, write_file }
import ./fakes { FakeKernel }
import ./kernel { Kernel }

with Kernel = FakeKernel {}

fn with_tool(scene: fn()) {
  scenarios.run(main, autostart: false, files: [("s/a", "one\0\0"), ("s/sub/b", "\0two")], scene)
}

fn refused(message: Str) -> CommandResult {
  CommandResult { exit_code: 2, stderr: "holecopy: {message}\n" }
}

test "a tree is copied" with scenarios {
  with_tool(() => {
    expect run_command("s d").exit_code == 0
    expect read_file("d/a") == "one\0\0" and read_file("d/sub/b") == "\0two"
  })
}

test "operands that make no sense are refused" with scenarios {
  with_tool(() => {
    expect run_command("missing d") == refused("missing: no such file or folder")
    expect run_command("s/a d") == refused("s/a: it isn't a folder")
    expect run_command("s no/d") == refused("no/d: no such file or folder")
    expect run_command("s s/d") == refused(destination.Refusal.overlaps.message)
    expect run_command("s").exit_code == 2
  })
}

fn has_folder(path: Str) -> Bool { main_host().edit_disk(disk => disk.is_folder(path)) }

// The tree needs a block and a name for each file and the folder, and 4 bytes of records a file.
test "a copy that won't fit isn't started, and one that just fits is made" with scenarios {
  with_tool(() => {
    main_host().edit_disk(disk => disk.free_bytes = 13_831)
    short = run_command(each("s d", "--dry-run s d"))
    expect short.exit_code == 3 and short.stderr.contains("won't fit")
    expect not has_folder("d")

    main_host().edit_disk(disk => disk.free_bytes = 13_832)
    expect run_command("s d").exit_code == 0
  })
}

test "a disk that's too full to probe has no room either" with scenarios {
  with_tool(() => {
    main_host().edit_disk(disk => disk.free_bytes = 0)
    expect run_command("s d").exit_code == 3
    expect not has_folder("d")
  })
}

test "a dry run leaves the destination as it was" with scenarios {
  with_tool(() => {
    expect run_command("-n s d").exit_code == 0
    expect not has_folder("d")

    main_host().edit_disk(disk => disk.folders["d"] = true)
    expect run_command("-n s d").exit_code == 0
    expect has_folder("d") and read_file("d/a") is none
  })
}
