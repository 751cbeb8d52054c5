// These tests run the real main on a simulated machine, whose disk can't keep holes.
import server/scenarios {
  CommandResult, check_all_or_nothing, check_concurrent, main_host, read_file, run_command,
  write_file,
}
import printf
import tasks
import ./fakes { FakeKernel }
import ./kernel { Kernel }

with Kernel = FakeKernel {}

fn with_tool(scene: fn()) {
  scenarios.run(main, autostart: false, files: [("s/a", "one\0\0"), ("s/sub/b", "\0two")], scene)
}

fn refused(message: Str) -> CommandResult {
  CommandResult { exit_code: 2, stderr: "holecopy: {message}\n" }
}

test "a tree is copied" with scenarios {
  with_tool(() => {
    expect run_command("s d").exit_code == 0
    expect read_file("d/a") == "one\0\0" and read_file("d/sub/b") == "\0two"
  })
}

test "operands that make no sense are refused" with scenarios {
  with_tool(() => {
    expect run_command("missing d") == refused("missing: no such file or folder")
    expect run_command("s/a d") == refused("s/a: it isn't a folder")
    expect run_command("s no/d") == refused("no/d: no such file or folder")
    expect run_command("s s/d")
      == refused("the source and the destination can't be the same, or one inside the other")
    expect run_command("s").exit_code == 2
  })
}

fn has_folder(path: Str) -> Bool { main_host().edit_disk(disk => disk.is_folder(path)) }

// The tree needs a block and a name for each file and the folder, and 4 bytes of records a file.
test "a copy that won't fit isn't started, and one that just fits is made" with scenarios {
  with_tool(() => {
    main_host().edit_disk(disk => disk.free_bytes = 13_831)
    short = run_command(each("s d", "--dry-run s d"))
    expect short.exit_code == 3 and short.stderr.contains("won't fit")
    expect not has_folder("d")

    main_host().edit_disk(disk => disk.free_bytes = 13_832)
    expect run_command("s d").exit_code == 0
  })
}

// A snapshot, a clone or an open program keeps a replaced file's room, and nothing here shows it.
test "a copy that counts on the room of the files that it replaces says so" with scenarios {
  with_tool(() => {
    for path in ["d/a", "d/sub/b"] { write_file(path, "x".repeat(8192)) }
    main_host().edit_disk(disk => disk.free_bytes = 13_831)
    expect run_command("-n --replace s d").stdout
      .contains("free: it fits only if the files that it replaces give their room back\n")

    main_host().edit_disk(disk => disk.free_bytes = 13_832)
    expect run_command("-n --replace s d").stdout.contains("free: it fits\n")
  })
}

type Sectors = Int where 0 <= it <= 40

test "a plain \"it fits\" holds even if no room is given back" (
  old_a: Sectors,
  old_b: Sectors,
  free: Sectors,
) with scenarios {
  with_tool(() => {
    write_file("d/a", "x".repeat(old_a * 512))
    write_file("d/sub/b", "x".repeat(old_b * 512))
    main_host().edit_disk(disk => disk.free_bytes = free * 512)
    is_promised = run_command("-n --replace s d").stdout.contains("free: it fits\n")
    expect is_promised == (run_command("s empty").exit_code == 0)
  })
}

test "a disk that's too full to probe has no room either" with scenarios {
  with_tool(() => {
    main_host().edit_disk(disk => disk.free_bytes = 0)
    expect run_command("s d").exit_code == 3
    expect not has_folder("d")
  })
}

test "a dry run leaves the destination as it was" with scenarios {
  with_tool(() => {
    expect run_command("-n s d").exit_code == 0
    expect not has_folder("d")

    main_host().edit_disk(disk => disk.folders["d"] = true)
    expect run_command("-n s d").exit_code == 0
    expect has_folder("d") and read_file("d/a") is none
  })
}

test "the report has both sides' sizes" with scenarios {
  with_tool(() => {
    main_host().edit_disk(disk => disk.free_bytes = 1_000_000)
    expect run_command("-n s d").stdout == """
      Destination: block size 4.0 KiB, can't keep holes, so files take their full lengths
      Room: 13.5 KiB needed, 976.6 KiB free: it fits

        SOURCE    SOURCE      COPY      COPY
      APPARENT  OCCUPIED  APPARENT  ESTIMATE  POLICY  FILE
           5 B     512 B       5 B   4.0 KiB  keep    a
           4 B     512 B       4 B   4.0 KiB  keep    sub/b
           9 B   1.0 KiB       9 B   8.0 KiB          (total of 2 files)

      """
    expect run_command("--bytes s d").stdout.ends_with("""
      APPARENT  OCCUPIED  APPARENT  OCCUPIED  POLICY  FILE
             5       512         5       512  keep    a
             4       512         4       512  keep    sub/b
             9      1024         9      1024          (total of 2 files)

      """)
  })
}

test "nothing is replaced, or copied at all, without --replace" with scenarios {
  with_tool(() => {
    write_file("d/sub/b", "old")
    write_file("d/other", "mine")
    expect run_command("s d") == refused("d/sub/b: it's already there, and --replace wasn't given")
    expect read_file("d/sub/b") == "old" and read_file("d/a") is none

    expect run_command("--replace s d").exit_code == 0
    expect read_file("d/sub/b") == "\0two" and read_file("d/other") == "mine"
  })
}

test "a mark that only the destination has isn't erased" with scenarios {
  with_tool(() => {
    write_file("s/.holecopy", "dig")
    write_file("d/.holecopy", "allocated a")
    expect run_command("--replace s d")
      == refused("d/.holecopy: a would lose its mark. Mark it in the source too, or unmark it here")
    expect read_file("d/.holecopy") == "allocated a"

    (path, text) = each(("s/.holecopy", "allocated a"), ("d/.holecopy", ""))
    write_file(path, text)
    expect run_command("--replace s d").exit_code == 0
  })
}

test "a file that only the destination has keeps its mark" with scenarios {
  with_tool(() => {
    write_file("s/.holecopy", "dig")
    write_file("d/db", "\0\0")
    write_file("d/.holecopy", "allocated db")
    expect run_command("--replace s d")
      == refused("d/.holecopy: db would lose its mark. Unmark it here, or move it away")
    expect read_file("d/.holecopy") == "allocated db"
  })
}

test "a file that fails is reported by the exit code, and the others are copied" with scenarios {
  with_tool(() => {
    write_file("s/.holecopy", "allocated a")
    Kernel.data[destination.draft_name] = []
    failed = run_command("s d")
    expect failed.exit_code == 1
    expect failed.stderr
      == "holecopy: d/a: it has to be fully allocated, but the disk left holes in it\n"
    expect read_file("d/a") is none and read_file("d/sub/b") == "\0two"
  })
}

// Each file is all or nothing, and a tree isn't, so this copies just one.
test "whatever fails, a file is the old one or the new one, and a rerun finishes" with scenarios {
  set_time_limit(120s)
  with_tool(() => {
    write_file("d/b", "old")
    check_all_or_nothing("--replace s/sub d", ignored_files: ["d/.holecopy-draft"])
  })
}

test "whatever fails in a refresh, what it leaves isn't taken for current" with scenarios {
  set_time_limit(120s)
  with_tool(() => {
    write_file("d/b", "old")
    check_all_or_nothing("--refresh s/sub d", ignored_files: ["d/.holecopy-draft"])
  })
}

table Rival | arguments: Str {
  adds      | "s/sub d"
  replaces  | "--replace other d"
  refreshes | "--refresh s/sub d"
  looks     | "--dry-run other d"
}

test "two runs into one folder act as if one ran after the other" with scenarios {
  set_time_limit(120s)
  (first, second) = (each(Rival.all), each(Rival.all))
  with_tool(() => {
    write_file("other/b", "rival")
    check_concurrent(first.arguments, second.arguments, busy: ["another run is using it"])
  })
}

test "the destination may be the working folder" with scenarios {
  with_tool(() => {
    write_file("/tmp/s/disk", "bytes")
    expect run_command("/tmp/s .").exit_code == 0
    expect read_file("disk") == "bytes"
  })
}

// Runs the command while a machine keeps writing to s/a.
fn run_beside_machine(arguments: Str) -> CommandResult {
  tasks.all(
    () => run_command(arguments),
    () => for _ in 0..200 {
      write_file("s/a", "busy\0")
      _ = tasks.sleep(5ms)
    },
  ).0
}

const a_is_busy = "holecopy: s/a: it has changed while the copy was planned, or is open for writing, so it's left out\n"

test "a busy file keeps its earlier copy, and the others are copied" with scenarios {
  with_tool(() => {
    write_file("d/a", "old")
    busy = run_beside_machine("--replace s d")
    expect busy.exit_code == 1 and busy.stderr == a_is_busy
    expect busy.stdout.ends_with("(total of 1 file)\n")
    expect read_file("d/a") == "old" and read_file("d/sub/b") == "\0two"
  })
}

test "a busy file fails a dry run too, but doesn't hide that there's no room" with scenarios {
  (free_bytes, exit_code) = each((9220, 1), (9219, 3))
  with_tool(() => {
    main_host().edit_disk(disk => disk.free_bytes = free_bytes)
    busy = run_beside_machine("-n s d")
    expect busy.exit_code == exit_code and busy.stderr.starts_with(a_is_busy)
    expect not has_folder("d")
  })
}

test "a refresh lists what it copies, and sums up what's current" with scenarios {
  with_tool(() => {
    expect run_command("--refresh s d").stdout.ends_with(" (0 files already current)\n")
    write_file("s/a", "longer")
    main_host().edit_disk(disk => disk.free_bytes = 4612)
    expect run_command("-n -b --refresh s d").stdout == """
      Destination: block size 4096, can't keep holes, so files take their full lengths
      Room: 4612 needed, 4612 free: it fits

        SOURCE    SOURCE      COPY      COPY
      APPARENT  OCCUPIED  APPARENT  ESTIMATE  POLICY  FILE
             6       512         6      4096  keep    a
             6       512         6      4096          (total of 1 file)
             4       512         4       512          (1 file already current)

      """
    expect run_command("--refresh s d").exit_code == 0 and read_file("d/a") == "longer"
    expect run_command("-b --refresh s d").stdout.ends_with("""
      APPARENT  OCCUPIED  APPARENT  OCCUPIED  POLICY  FILE
             0         0         0         0          (total of 0 files)
            10      1024        10      1024          (2 files already current)

      """)
  })
}

test "options that don't go together are refused" with scenarios {
  with_tool(() => {
    refusal = run_command(
      each(
        "--replace --refresh s d",
        "--by-content s d",
        "--brief s d",
        "--replace --by-content s d",
      )
    )
    expect refusal.exit_code == 2 and refusal.stderr.contains("--refresh")
    expect refusal.stdout == "" and not has_folder("d")
  })
}

fn printed(stdout: Str) -> CommandResult { CommandResult { exit_code: 0, stdout } }

test "a brief report has files and links, and says why each is copied" with scenarios {
  with_tool(() => {
    write_file("s/x\ny", "")
    main_host().run_function(() => file_details.make_symlink("a", "s/link"))
    write_file("d/a", "old")
    copies = "changed a\nnew link\nnew sub/b\nnew {printf.replace_control_chars("x\ny")}\n"
    expect run_command("-n --refresh --brief s d") == printed("{copies}4 to copy, 0 current\n")
    expect run_command("--refresh --brief s d") == printed("{copies}4 copied, 0 current\n")
    expect run_command("--refresh --brief s d") == printed("0 copied, 4 current\n")
  })
}

test "a brief report keeps any forecast but a plain \"it fits\"" with scenarios {
  with_tool(() => {
    for path in ["d/a", "d/sub/b"] { write_file(path, "x".repeat(8192)) }
    copies = "changed a\nchanged sub/b\n"
    main_host().edit_disk(disk => disk.free_bytes = 4611)
    short = run_command("-b --refresh --brief s d")
    expect short.exit_code == 3
    expect short.stdout.ends_with("it won't fit, by 1\n\n{copies}2 to copy, 0 current\n")

    main_host().edit_disk(disk => disk.free_bytes = 4612)
    expect run_command("--refresh --brief s d").stdout
      .ends_with("give their room back\n\n{copies}2 copied, 0 current\n")
  })
}

test "a brief report leaves out a file that fails or is busy" with scenarios {
  with_tool(() => {
    write_file("s/sub/.holecopy", "fill")
    Kernel.data[destination.draft_name] = []
    write_file("s/c", "")
    failed = run_beside_machine("--refresh --brief s d")
    expect failed.exit_code == 1 and failed.stdout == "new c\n1 copied, 0 current\n"
  })
}

test "the table is followed by how many names were excluded, if any were" with scenarios {
  options = each("", "-n", "--replace", "--refresh", "-n --refresh --by-content")
  free_bytes = each(1_000_000, 4611)
  with_tool(() => {
    main_host().edit_disk(disk => disk.free_bytes = free_bytes)
    plain = run_command("{options} s plain")
    main_host().edit_disk(disk => disk.free_bytes = free_bytes)
    expect run_command("{options} --exclude nothing s same") == plain

    for path in ["s/x.lck/owner", "s/sub/.lck"] { write_file(path, "lock") }
    main_host().edit_disk(disk => disk.free_bytes = free_bytes)
    expect run_command("{options} --exclude *.lck --exclude x* s d")
      == CommandResult { ..plain, stdout: "{plain.stdout}2 excluded\n" }
  })
}

test "a brief report counts what's excluded, which is never busy" with scenarios {
  with_tool(() => {
    write_file("d/a", "old")
    expect run_beside_machine("-n --refresh --brief --exclude a s d")
      == printed("new sub/b\n1 to copy, 0 current, 1 excluded\n")
    expect run_beside_machine("--refresh --brief --exclude a s d")
      == printed("new sub/b\n1 copied, 0 current, 1 excluded\n")
    expect read_file("d/a") == "old"
  })
}

test "a pattern that's empty or has a slash is refused" with scenarios {
  with_tool(() => {
    refusal = run_command("--exclude a --exclude={each("", "/", "sub/b", "sub/")} s d")
    expect refusal.exit_code == 2 and refusal.stderr.contains("--exclude")
    expect refusal.stdout == "" and not has_folder("d")
  })
}

test "a pattern may start with a dash" with scenarios {
  with_tool(() => {
    write_file("s/-old", "")
    expect run_command("--exclude -o* s d").stdout.ends_with("(total of 2 files)\n1 excluded\n")
  })
}

test "a draft that a crash left is removed, unless it's under an excluded name" with scenarios {
  with_tool(() => {
    write_file("d/.holecopy-draft", "half")
    expect run_command("--refresh --exclude .* s d").exit_code == 0
    expect read_file("d/.holecopy-draft") is none

    write_file("s/.holecopy-draft", "ours")
    expect run_command("--refresh --brief --exclude .* s d")
      == printed("0 copied, 2 current, 1 excluded\n")

    write_file("d/.holecopy-draft", "theirs")
    expect run_command("--refresh --exclude .* s d")
      == refused("d/.holecopy-draft: it's excluded, but the run needs its name. Move it away")
    expect read_file("d/.holecopy-draft") == "theirs"
  })
}
