#!/usr/bin/env -S python3 -B
"""Compares the estimate with the room that real copies take."""
import random
import tempfile
from common import *

skip_unless_holes_work()


def occupied_by_tree(top):
    below = [f"{folder}/{name}" for folder, folders, files in os.walk(top) for name in folders + files]
    return sum(map(occupied, [top, *below]))


def expect_estimate_covers(s, d, *options):
    """Copies s to d, and returns the room that this took and the room that it was said to need. A
    DEST that's missing is made before the estimate, so an empty folder isn't counted."""
    with tempfile.TemporaryDirectory(dir=".") as empty:
        before = occupied_by_tree(d if os.path.exists(d) else empty)
    needed = needed_room(*options, s, d)
    taken = occupied_by_tree(d) - before
    assert taken <= needed, (s, d, options, taken, needed)
    return taken, needed


def expect_close(taken, needed):
    assert needed < taken * 1.07 + 8 * KIB, (taken, needed)


def test_the_report_matches_the_disk():
    make("s/disk", TIB + 1, [(0, b"x"), (GIB - 1, b"xy")])
    line = [str(TIB + 1), str(occupied("s/disk")), str(TIB + 1), str(12 * KIB), "keep", "disk"]
    estimate = run("--bytes", "--dry-run", "s", "d").stdout
    assert "block size 4096, keeps holes" in estimate
    assert estimate.splitlines()[5].split() == line
    assert not os.path.exists("d")

    result = run("--bytes", "s", "d").stdout
    line[3] = str(occupied("d/disk"))
    assert result.splitlines()[5].split() == line


def test_the_estimate_covers_what_the_copy_takes():
    make("s/scattered", GIB, [(i * 8 * KIB, b"x") for i in range(5000)])
    make("s/a/b/solid", 9 * MIB, [(0, os.urandom(9 * MIB))])
    taken, needed = expect_estimate_covers("s", "d")
    assert needed < taken * 1.05, (taken, needed)


def test_the_estimate_covers_data_that_is_scattered_in_preallocated_space():
    for length in [64 * KIB, 256 * MIB]:
        pieces = [(at, b"x" * (4 * KIB)) for at in range(0, length, 8 * KIB)]
        make(f"{length}/disk", length, pieces, [(0, length)])
        expect_close(*expect_estimate_covers(str(length), f"{length} copy"))


def test_the_estimate_covers_an_index_whose_blocks_are_nearly_empty():
    """A block of ext4's index holds 340 extents, and is cut in two where it overflows. Here each of
    the first 26 in a block is split just often enough to overflow it again."""
    pieces, preallocated, at = [], [], 0
    for number in range(8 * 340):
        size = 4 * KIB * (number % 340 + 2 if number % 340 < 26 else 1)
        preallocated.append((at, size))
        if size > 4 * KIB:
            pieces += [(offset, b"x") for offset in range(at, at + size, 8 * KIB)]
        at += size + 4 * KIB
    make("s/disk", at, pieces, preallocated)
    expect_close(*expect_estimate_covers("s", "d"))


def test_the_estimate_covers_random_files_under_every_policy():
    rng = random.Random(2)
    for name in map(str, range(12)):
        length = rng.choice([64 * KIB, MIB, 16 * MIB])
        places = lambda: [rng.randrange(length) for _ in range(rng.choice([0, 5, 1000]))]
        pieces = [(at, rng.choice([b"x", b"\0"])) for at in places()]
        ranges = [(at, min(rng.choice([1, 20 * KIB]), length - at)) for at in places()]
        make(f"{name}/disk", length, pieces, ranges)
        for policy in ["keep", "dig", "dig 1", "fill"]:
            expect_close(*expect_estimate_covers(name, f"{name} {policy}", "--policy", policy))
            expect_same_bytes(f"{name}/disk", f"{name} {policy}/disk")


def make_names(top, old_names, new_names, folder=""):
    """Returns a SOURCE and a DEST below `top` that each have empty files in the same folder."""
    s, d = f"{top}/s", f"{top}/d"
    for side, names in [(s, new_names), (d, old_names)]:
        os.makedirs(f"{side}/{folder}")
        for name in names:
            open(f"{side}/{folder}/{name}", "w").close()
    run("--dry-run", s, d)  # The probe's own name is there before the room is measured.
    return s, d


def test_the_estimate_covers_a_folder_that_has_to_grow():
    """These 15 names fill a block of ext4's, and one more takes an index and two blocks."""
    expect_estimate_covers(*make_names(".", [f"{i:0255}" for i in range(15)], ["x" * 255]))


def test_the_estimate_covers_names_that_join_any_others():
    rng = random.Random(3)
    for number in range(100):
        length = rng.choice([16, 100, 255])
        names = lambda count: [rng.randbytes(128).hex()[:length] for _ in range(count)]
        old_count = rng.randrange(5) * (4 * KIB // (length + 8)) + rng.randrange(-2, 2)
        sides = make_names(number, names(old_count), names(rng.randrange(1, 9)), rng.choice(["", "sub"]))
        expect_estimate_covers(*sides)


def test_the_estimate_covers_files_that_are_shared_with_many_users():
    """An ACL this long doesn't fit in ext4's inode, and takes a block."""
    for number in range(100):
        make(f"s/{number}", GIB)
        share(f"s/{number}", range(1000 + number, 1012 + number))
    expect_estimate_covers("s", "d")


def test_the_estimate_covers_all_that_comes_with_a_name():
    rng = random.Random(4)
    for seed in range(60):
        paths = [f"s{seed}"]
        os.mkdir(paths[0])
        for number in range(rng.randrange(4)):
            paths.append(f"{rng.choice(list(filter(os.path.isdir, paths)))}/{number}")
            rng.choice([os.mkdir, lambda path: make(path, MIB), lambda path: write(path, "x")])(paths[-1])
        for path in rng.sample(paths, rng.randrange(len(paths) + 1)):
            share(path, sorted(rng.sample(range(1000, 2000), rng.choice([1, 12, 400]))))
            if rng.random() < 0.3:
                os.symlink("x" * rng.choice([1, 4000]), f"s{seed}/link to {os.path.basename(path)}")
        expect_estimate_covers(f"s{seed}", f"d{seed}")


def test_a_copy_that_cannot_fit_is_refused():
    disk = os.statvfs(".")
    for name in range(disk.f_blocks * disk.f_frsize // TIB + 1):
        make(f"s/{name}", TIB)
    assert "won't fit" in run("--policy", "fill", "s", "d", code=3).stdout
    assert not os.path.exists("d")


run_tests(globals())
