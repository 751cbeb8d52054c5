#!/usr/bin/env -S python3 -B
"""Copies random trees over random trees, and compares the outcome with what README.md promises."""
import os
import random
from common import *

skip_unless_holes_work()

BLOCK = 4 * KIB
FILES, FOLDERS = ["a", "b c", "#d"], ["x", "y"]  # With so few names, the two trees often share one.


def make_tree(rng, folder, depth):
    """Each block of a file is a hole, written zeros or data."""
    os.mkdir(folder)
    lines = rng.choice([[], [], ["keep"], ["dig 1"], ["fill"]])
    for name in rng.sample(FILES, rng.randrange(4)):
        blocks = [rng.choice([b"", bytes(BLOCK), b"x" * BLOCK]) for _ in range(rng.randrange(6))]
        pieces = [(number * BLOCK, block) for number, block in enumerate(blocks)]
        make(f"{folder}/{name}", len(blocks) * BLOCK, pieces)
        if rng.random() < 0.3:
            lines.append(f"allocated {name}")
    if lines:
        write(f"{folder}/.holecopy", "\n".join(rng.sample(lines, len(lines))))
    if rng.random() < 0.3:
        os.symlink(rng.choice(FILES), f"{folder}/link")
    for name in rng.sample(FOLDERS, rng.randrange(3) if depth > 0 else 0):
        make_tree(rng, f"{folder}/{name}", depth - 1)


def lines_in(tree, folder):
    contents, _ = tree.get(os.path.join(folder, ".holecopy"), (b"", None))
    return contents.decode().splitlines()


def policy_of(path, source, destination, default):
    folder, name = os.path.split(path)
    if f"allocated {name}" in lines_in(source, folder) + lines_in(destination, folder):
        return "fill"
    while True:
        for line in lines_in(source, folder):
            if not line.startswith("allocated "):
                return line
        if folder == "":
            return default
        folder = os.path.dirname(folder)


def marked_paths(tree):
    return {path for path in tree if f"allocated {os.path.basename(path)}" in lines_in(tree, os.path.dirname(path))}


def marks_at_risk(source, destination):
    """The paths that only DEST marks, in a policy file that the copy would replace."""
    for path in sorted(source.keys() | destination.keys()):
        folder, name = os.path.split(path)
        if os.path.join(folder, ".holecopy") in source:
            if f"allocated {name}" in set(lines_in(destination, folder)) - set(lines_in(source, folder)):
                yield folder, name


def data_blocks(path):
    return [at for start, end in data_ranges(path) for at in range(start, end, BLOCK)]


def expected_blocks(path, contents, policy):
    every = range(0, len(contents), BLOCK)
    nonzero = [at for at in every if any(contents[at : at + BLOCK])]
    return {"fill": list(every), "keep": data_blocks(path), "dig 1": nonzero}[policy]


def check_copy(seed):
    rng = random.Random(seed)
    s, d = f"s{seed}", f"d{seed}"
    make_tree(rng, s, 2)
    make_tree(rng, d, rng.randrange(3))
    default = rng.choice(["keep", "dig 1", "fill"])
    source, before = snapshot(s), snapshot(d)

    for folder, name in marks_at_risk(source, before):
        assert "would lose its mark" in run("--replace", s, d, code=2).stderr, seed
        if os.path.join(folder, name) in source:
            with open(os.path.join(s, folder, ".holecopy"), "a") as file:
                file.write(f"\nallocated {name}")
        else:
            os.remove(os.path.join(d, folder, name))
    source, before = snapshot(s), snapshot(d)

    # A name that's taken stops the whole copy, and a dry run changes nothing.
    if any(path in before and contents is not None for path, (contents, _) in source.items()):
        run("--policy", default, s, d, code=2)
    run("--dry-run", "--replace", "--policy", default, s, d)
    assert snapshot(d) == before, seed

    # The marks that DEST started with still hold when the command is repeated.
    for _ in range(2):
        report = run("--replace", "--policy", default, s, d).stdout
        check_outcome(seed, report, source, before, default)


def check_outcome(seed, report, source, before, default):
    s, d = f"s{seed}", f"d{seed}"
    after = snapshot(d)
    assert snapshot(s) == source, seed
    assert after.keys() == source.keys() | before.keys(), seed
    assert all(after[path] == before[path] for path in before.keys() - source.keys()), seed
    assert all(after[path][0] == source[path][0] for path in source), seed
    assert marked_paths(after) >= marked_paths(source) | marked_paths(before), seed

    files = {path: contents for path, (contents, _) in source.items() if type(contents) is bytes}
    assert f"(total of {len(files)} file" in report, seed
    for path, contents in files.items():
        expected = expected_blocks(f"{s}/{path}", contents, policy_of(path, source, before, default))
        assert data_blocks(f"{d}/{path}") == expected, (seed, path)


def test_random_trees():
    for seed in range(60):
        check_copy(seed)


run_tests(globals())
