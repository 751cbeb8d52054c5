#!/usr/bin/env -S python3 -B
"""Checks the holes in real copies, by asking the kernel."""
import filecmp
import os
import random
import tempfile
from common import *

skip_unless_holes_work()


def test_holes_are_kept_as_found():
    files = {
        "empty": (0, []),
        "only-a-hole": (GIB + 1, []),
        "hole-at-the-end": (TIB + 5, [(0, b"boot")]),
        "byte-at-the-end": (TIB + 5, [(TIB + 4, b"!")]),
        "written-zeros": (8 * MIB, [(MIB, bytes(2 * MIB))]),
        "no-holes": (3 * MIB + 1, [(0, os.urandom(3 * MIB + 1))]),
        "deep/er/many": (GIB, [(i * 64 * KIB, b"x") for i in range(2000)]),
        os.fsdecode(b"odd \xff\nname"): (MIB, [(9000, b"x")]),
    }
    for name, (length, pieces) in files.items():
        make(f"s/{name}", length, pieces)
    run("s", "d")
    for name in files:
        expect_same_bytes(f"s/{name}", f"d/{name}")
        assert data_ranges(f"s/{name}") == data_ranges(f"d/{name}"), name


def test_preallocated_space_is_not_a_hole():
    make("s/all", 16 * MIB, [(MIB, b"x")])
    make("s/parts", GIB, [(0, b"x")])
    with open("s/all", "r+b") as whole, open("s/parts", "r+b") as parts:
        os.posix_fallocate(whole.fileno(), 0, 16 * MIB)
        for i in range(1, 601):  # These take the kernel more than one call to list.
            os.posix_fallocate(parts.fileno(), i * MIB, 64 * KIB)
    run("s", "d")
    assert occupied("d/all") >= 16 * MIB
    assert 600 * 64 * KIB <= occupied("d/parts") < 600 * 65 * KIB
    for name in ["all", "parts"]:
        expect_same_bytes(f"s/{name}", f"d/{name}")


def test_the_report_matches_the_disk():
    make("s/disk", TIB + 1, [(0, b"x"), (GIB - 1, b"xy")])
    line = [str(TIB + 1), str(occupied("s/disk")), str(TIB + 1), str(12 * KIB), "keep", "disk"]
    estimate = run("--bytes", "--dry-run", "s", "d").stdout
    assert "block size 4096, keeps holes" in estimate
    assert estimate.splitlines()[5].split() == line
    assert not os.path.exists("d")

    result = run("--bytes", "s", "d").stdout
    line[3] = str(occupied("d/disk"))
    assert result.splitlines()[5].split() == line


def test_the_estimate_covers_what_the_copy_takes():
    make("s/scattered", GIB, [(i * 8 * KIB, b"x") for i in range(5000)])
    make("s/a/b/solid", 9 * MIB, [(0, os.urandom(9 * MIB))])
    needed = int(run("--bytes", "s", "d").stdout.splitlines()[1].split()[1])
    taken = sum(occupied(f"d/{path}") for path in ["scattered", "a", "a/b", "a/b/solid"])
    assert taken <= needed < taken * 1.05, (taken, needed)


def expect_estimate_covers(name, policy="keep"):
    """Copies the folder `name`, which holds only files."""
    report = run("--bytes", "--policy", policy, name, f"{name} {policy}").stdout
    needed = int(report.splitlines()[1].split()[1])
    taken = sum(occupied(f"{name} {policy}/{file}") for file in os.listdir(name))
    assert taken <= needed < taken * 1.07 + 8 * KIB, (name, policy, taken, needed)


def test_the_estimate_covers_data_that_is_scattered_in_preallocated_space():
    for length in [64 * KIB, 256 * MIB]:
        pieces = [(at, b"x" * (4 * KIB)) for at in range(0, length, 8 * KIB)]
        make(f"{length}/disk", length, pieces, [(0, length)])
        expect_estimate_covers(str(length))


def test_the_estimate_covers_an_index_whose_blocks_are_nearly_empty():
    """A block of ext4's index holds 340 extents, and is cut in two where it overflows. Here each of
    the first 26 in a block is split just often enough to overflow it again."""
    pieces, preallocated, at = [], [], 0
    for number in range(8 * 340):
        size = 4 * KIB * (number % 340 + 2 if number % 340 < 26 else 1)
        preallocated.append((at, size))
        if size > 4 * KIB:
            pieces += [(offset, b"x") for offset in range(at, at + size, 8 * KIB)]
        at += size + 4 * KIB
    make("s/disk", at, pieces, preallocated)
    expect_estimate_covers("s")


def test_the_estimate_covers_random_files_under_every_policy():
    rng = random.Random(2)
    for name in map(str, range(12)):
        length = rng.choice([64 * KIB, MIB, 16 * MIB])
        places = lambda: [rng.randrange(length) for _ in range(rng.choice([0, 5, 1000]))]
        pieces = [(at, rng.choice([b"x", b"\0"])) for at in places()]
        ranges = [(at, min(rng.choice([1, 20 * KIB]), length - at)) for at in places()]
        make(f"{name}/disk", length, pieces, ranges)
        for policy in ["keep", "dig", "dig 1", "fill"]:
            expect_estimate_covers(name, policy)
            expect_same_bytes(f"{name}/disk", f"{name} {policy}/disk")


def expect_estimate_covers_names(old_names, new_names, folder=""):
    """Copies empty files into a folder of DEST that has some already."""
    with tempfile.TemporaryDirectory(dir=".") as top:
        s, d = f"{top}/s", f"{top}/d"
        for side, names in [(s, new_names), (d, old_names)]:
            os.makedirs(f"{side}/{folder}")
            for name in names:
                open(f"{side}/{folder}/{name}", "w").close()
        run("--dry-run", s, d)  # The probe's own name is there before the room is measured.
        before = occupied(f"{d}/{folder}")
        needed = int(run("--bytes", s, d).stdout.splitlines()[1].split()[1])
        taken = occupied(f"{d}/{folder}") - before
        assert taken <= needed, (len(old_names), len(new_names), folder, taken, needed)


def test_the_estimate_covers_a_folder_that_has_to_grow():
    """These 15 names fill a block of ext4's, and one more takes an index and two blocks."""
    expect_estimate_covers_names([f"{i:0255}" for i in range(15)], ["x" * 255])


def test_the_estimate_covers_names_that_join_any_others():
    rng = random.Random(3)
    for _ in range(100):
        length = rng.choice([16, 100, 255])
        names = lambda count: [rng.randbytes(128).hex()[:length] for _ in range(count)]
        old_count = rng.randrange(5) * (4 * KIB // (length + 8)) + rng.randrange(-2, 2)
        expect_estimate_covers_names(names(old_count), names(rng.randrange(1, 9)), rng.choice(["", "sub"]))


def expect_estimate_covers_tree(s, d):
    os.mkdir(d + " empty")
    needed = int(run("--bytes", s, d).stdout.splitlines()[1].split()[1])
    below = [f"{folder}/{name}" for folder, folders, files in os.walk(d) for name in folders + files]
    taken = sum(map(occupied, [d, *below])) - occupied(d + " empty")
    assert taken <= needed, (s, taken, needed)


def test_the_estimate_covers_files_that_are_shared_with_many_users():
    """An ACL this long doesn't fit in ext4's inode, and takes a block."""
    for number in range(100):
        make(f"s/{number}", GIB)
        share(f"s/{number}", range(1000 + number, 1012 + number))
    expect_estimate_covers_tree("s", "d")


def test_the_estimate_covers_all_that_comes_with_a_name():
    rng = random.Random(4)
    for seed in range(60):
        paths = [f"s{seed}"]
        os.mkdir(paths[0])
        for number in range(rng.randrange(4)):
            paths.append(f"{rng.choice(list(filter(os.path.isdir, paths)))}/{number}")
            rng.choice([os.mkdir, lambda path: make(path, MIB), lambda path: write(path, "x")])(paths[-1])
        for path in rng.sample(paths, rng.randrange(len(paths) + 1)):
            share(path, sorted(rng.sample(range(1000, 2000), rng.choice([1, 12, 400]))))
            if rng.random() < 0.3:
                os.symlink("x" * rng.choice([1, 4000]), f"s{seed}/link to {os.path.basename(path)}")
        expect_estimate_covers_tree(f"s{seed}", f"d{seed}")


def test_filled_and_marked_files_have_no_holes():
    length = 20 * MIB + 3
    for name in ["plain", "marked", "full/a", "full/b/c"]:
        make(f"s/{name}", length, [(MIB, b"x")])
    write("s/.holecopy", "allocated marked\n")
    write("s/full/.holecopy", "fill\n")
    run("s", "d")
    run("--policy", "fill", "s", "all")
    assert occupied("d/plain") == 4 * KIB
    for path in ["d/marked", "d/full/a", "d/full/b/c", "all/plain"]:
        expect_same_bytes("s/plain", path)
        assert data_ranges(path) == [(0, length)] and occupied(path) >= length, path


def test_a_file_that_is_marked_in_the_destination_gains_no_holes():
    for folder in ["", "sub/"]:
        make(f"s/{folder}db", MIB)
        make(f"d/{folder}db", MIB, [(0, b"x" * MIB)])
        write(f"d/{folder}.holecopy", "allocated db\n")
    run("--replace", "s", "d")
    for path in ["db", "sub/db"]:
        expect_same_bytes(f"s/{path}", f"d/{path}")
        assert data_ranges(f"d/{path}") == [(0, MIB)] and occupied(f"d/{path}") >= MIB, path


def test_long_runs_of_zeros_become_holes():
    short, long = bytes(60 * KIB), bytes(64 * KIB)
    block = b"x" * (4 * KIB)
    contents = block + short + block + long + block + bytes(3 * MIB)
    for name in ["dug", "marked", "coarse/dug"]:
        make(f"s/{name}", len(contents), [(0, contents)])
    write("s/.holecopy", "dig\nallocated marked\n")
    write("s/coarse/.holecopy", "dig 1M\n")
    run("s", "d")
    assert data_ranges("d/dug") == [(0, 68 * KIB), (132 * KIB, 136 * KIB)]
    assert data_ranges("d/coarse/dug") == [(0, 136 * KIB)]
    assert data_ranges("d/marked") == [(0, len(contents))]
    for name in ["dug", "marked", "coarse/dug"]:
        expect_same_bytes(f"s/{name}", f"d/{name}")


def test_a_policy_holds_below_its_folder_until_one_has_its_own():
    for top in ["s", "m"]:
        write_all({f"{top}/{folder}/z.img": "\0" * 4096 + "end\n" for folder in ["a/b", "k"]})
    write_all({"s/.holecopy": "# the lab\n\ndig 4K\n", "s/k/.holecopy": "keep\n"})
    assert brief("s", "d") == "new .holecopy\nnew a/b/z.img\nnew k/.holecopy\nnew k/z.img\n4 copied, 0 current\n"
    assert data_ranges("d/a/b/z.img") == [(4096, 4100)] and data_ranges("d/k/z.img") == [(0, 4100)]
    assert brief("-n", "--by-content", "--policy", "fill", "m", "d") == "holes a/b/z.img\n1 to copy, 1 current\n"


def test_random_files_keep_their_bytes_under_every_policy():
    rng = random.Random(1)
    for name in range(40):
        length = rng.randrange(1, 3 * MIB)
        pieces = []
        for _ in range(rng.randrange(8)):
            at = rng.randrange(length)
            size = min(rng.choice([1, 4096, 70_000, MIB + 1]), length - at)
            pieces.append((at, rng.choice([bytes(size), rng.randbytes(size)])))
        make(f"s/{name}", length, pieces)
    for policy in ["keep", "dig", "dig 1", "fill"]:
        run("--policy", policy, "s", policy)
        for name in range(40):
            assert filecmp.cmp(f"s/{name}", f"{policy}/{name}", shallow=False), (policy, name)


def test_a_file_in_memory_may_be_too_long_for_the_disk():
    if not os.access("/dev/shm", os.W_OK):
        return
    length = 1 << 60
    with tempfile.TemporaryDirectory(dir="/dev/shm") as memory:
        make(f"{memory}/s/disk", length, [(length // 2, b"x")])
        run(f"{memory}/s", f"{memory}/d")
        expect_same_bytes(f"{memory}/s/disk", f"{memory}/d/disk")
        try:
            make("longest", length)
        except OSError:
            assert "d/disk: it's too large" in run(f"{memory}/s", "d", code=2).stderr


def test_a_disk_image_under_the_name_of_a_policy_file_is_refused():
    for side in ["s", "d"]:
        write(f"{side}-case/s/disk", "bytes")
        make(f"{side}-case/{side}/.holecopy", TIB)
        done = run(f"{side}-case/s", f"{side}-case/d", code=2)
        assert f"{side}/.holecopy: it's too large" in done.stderr


def test_a_copy_that_cannot_fit_is_refused():
    disk = os.statvfs(".")
    for name in range(disk.f_blocks * disk.f_frsize // TIB + 1):
        make(f"s/{name}", TIB)
    assert "won't fit" in run("--policy", "fill", "s", "d", code=3).stdout
    assert not os.path.exists("d")


run_tests(globals())
