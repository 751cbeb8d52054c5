#!/usr/bin/env -S python3 -B
"""Checks the holes in real copies, by asking the kernel."""
import filecmp
import os
import random
import tempfile
from common import *

skip_unless_holes_work()


def test_holes_are_kept_as_found():
    files = {
        "empty": (0, []),
        "only-a-hole": (GIB + 1, []),
        "hole-at-the-end": (TIB + 5, [(0, b"boot")]),
        "byte-at-the-end": (TIB + 5, [(TIB + 4, b"!")]),
        "written-zeros": (8 * MIB, [(MIB, bytes(2 * MIB))]),
        "no-holes": (3 * MIB + 1, [(0, os.urandom(3 * MIB + 1))]),
        "deep/er/many": (GIB, [(i * 64 * KIB, b"x") for i in range(2000)]),
        os.fsdecode(b"odd \xff\nname"): (MIB, [(9000, b"x")]),
    }
    for name, (length, pieces) in files.items():
        make(f"s/{name}", length, pieces)
    run("s", "d")
    for name in files:
        expect_same_bytes(f"s/{name}", f"d/{name}")
        assert data_ranges(f"s/{name}") == data_ranges(f"d/{name}"), name


def test_preallocated_space_is_not_a_hole():
    make("s/all", 16 * MIB, [(MIB, b"x")])
    make("s/parts", GIB, [(0, b"x")])
    with open("s/all", "r+b") as whole, open("s/parts", "r+b") as parts:
        os.posix_fallocate(whole.fileno(), 0, 16 * MIB)
        for i in range(1, 601):  # These take the kernel more than one call to list.
            os.posix_fallocate(parts.fileno(), i * MIB, 64 * KIB)
    run("s", "d")
    assert occupied("d/all") >= 16 * MIB
    assert 600 * 64 * KIB <= occupied("d/parts") < 600 * 65 * KIB
    for name in ["all", "parts"]:
        expect_same_bytes(f"s/{name}", f"d/{name}")


def test_filled_and_marked_files_have_no_holes():
    length = 20 * MIB + 3
    for name in ["plain", "marked", "full/a", "full/b/c"]:
        make(f"s/{name}", length, [(MIB, b"x")])
    write("s/.holecopy", "allocated marked\n")
    write("s/full/.holecopy", "fill\n")
    run("s", "d")
    run("--policy", "fill", "s", "all")
    assert occupied("d/plain") == 4 * KIB
    for path in ["d/marked", "d/full/a", "d/full/b/c", "all/plain"]:
        expect_same_bytes("s/plain", path)
        assert data_ranges(path) == [(0, length)] and occupied(path) >= length, path


def test_a_file_that_is_marked_in_the_destination_gains_no_holes():
    for folder in ["", "sub/"]:
        make(f"s/{folder}db", MIB)
        make(f"d/{folder}db", MIB, [(0, b"x" * MIB)])
        write(f"d/{folder}.holecopy", "allocated db\n")
    run("--replace", "s", "d")
    for path in ["db", "sub/db"]:
        expect_same_bytes(f"s/{path}", f"d/{path}")
        assert data_ranges(f"d/{path}") == [(0, MIB)] and occupied(f"d/{path}") >= MIB, path


def test_long_runs_of_zeros_become_holes():
    short, long = bytes(60 * KIB), bytes(64 * KIB)
    block = b"x" * (4 * KIB)
    contents = block + short + block + long + block + bytes(3 * MIB)
    for name in ["dug", "marked", "coarse/dug"]:
        make(f"s/{name}", len(contents), [(0, contents)])
    write("s/.holecopy", "dig\nallocated marked\n")
    write("s/coarse/.holecopy", "dig 1M\n")
    run("s", "d")
    assert data_ranges("d/dug") == [(0, 68 * KIB), (132 * KIB, 136 * KIB)]
    assert data_ranges("d/coarse/dug") == [(0, 136 * KIB)]
    assert data_ranges("d/marked") == [(0, len(contents))]
    for name in ["dug", "marked", "coarse/dug"]:
        expect_same_bytes(f"s/{name}", f"d/{name}")


def test_a_policy_holds_below_its_folder_until_one_has_its_own():
    for top in ["s", "m"]:
        write_all({f"{top}/{folder}/z.img": "\0" * 4096 + "end\n" for folder in ["a/b", "k"]})
    write_all({"s/.holecopy": "# the lab\n\ndig 4K\n", "s/k/.holecopy": "keep\n"})
    assert brief("s", "d") == "new .holecopy\nnew a/b/z.img\nnew k/.holecopy\nnew k/z.img\n4 copied, 0 current\n"
    assert data_ranges("d/a/b/z.img") == [(4096, 4100)] and data_ranges("d/k/z.img") == [(0, 4100)]
    assert brief("-n", "--by-content", "--policy", "fill", "m", "d") == "holes a/b/z.img\n1 to copy, 1 current\n"


def test_random_files_keep_their_bytes_under_every_policy():
    rng = random.Random(1)
    for name in range(40):
        length = rng.randrange(1, 3 * MIB)
        pieces = []
        for _ in range(rng.randrange(8)):
            at = rng.randrange(length)
            size = min(rng.choice([1, 4096, 70_000, MIB + 1]), length - at)
            pieces.append((at, rng.choice([bytes(size), rng.randbytes(size)])))
        make(f"s/{name}", length, pieces)
    for policy in ["keep", "dig", "dig 1", "fill"]:
        run("--policy", policy, "s", policy)
        for name in range(40):
            assert filecmp.cmp(f"s/{name}", f"{policy}/{name}", shallow=False), (policy, name)


def test_a_file_in_memory_may_be_too_long_for_the_disk():
    if not os.access("/dev/shm", os.W_OK):
        return
    length = 1 << 60
    with tempfile.TemporaryDirectory(dir="/dev/shm") as memory:
        make(f"{memory}/s/disk", length, [(length // 2, b"x")])
        run(f"{memory}/s", f"{memory}/d")
        expect_same_bytes(f"{memory}/s/disk", f"{memory}/d/disk")
        try:
            make("longest", length)
        except OSError:
            assert "d/disk: it's too large" in run(f"{memory}/s", "d", code=2).stderr


def test_a_disk_image_under_the_name_of_a_policy_file_is_refused():
    for side in ["s", "d"]:
        write(f"{side}-case/s/disk", "bytes")
        make(f"{side}-case/{side}/.holecopy", TIB)
        done = run(f"{side}-case/s", f"{side}-case/d", code=2)
        assert f"{side}/.holecopy: it's too large" in done.stderr


run_tests(globals())
