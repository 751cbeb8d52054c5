#!/usr/bin/env -S python3 -B
"""Copies random trees over random trees, and compares the outcome with what README.md promises."""
import os
import random
import re
import stat
from common import *

skip_unless_holes_work()

BLOCK = 4 * KIB
FILES, FOLDERS = ["a", "b c", "#d"], ["x", "y"]  # With so few names, the two trees often share one.


def make_tree(rng, folder, depth):
    """Each block of a file is a hole, written zeros or data."""
    os.mkdir(folder)
    lines = rng.choice([[], [], ["keep"], ["dig 1"], ["fill"]])
    for name in rng.sample(FILES, rng.randrange(4)):
        blocks = [rng.choice([b"", bytes(BLOCK), b"x" * BLOCK]) for _ in range(rng.randrange(6))]
        pieces = [(number * BLOCK, block) for number, block in enumerate(blocks)]
        make(f"{folder}/{name}", len(blocks) * BLOCK, pieces)
        if rng.random() < 0.3:
            lines.append(f"allocated {name}")
    if lines:
        write(f"{folder}/.holecopy", "\n".join(rng.sample(lines, len(lines))))
    if rng.random() < 0.3:
        os.symlink(rng.choice(FILES), f"{folder}/link")
    for name in rng.sample(FOLDERS, rng.randrange(3) if depth > 0 else 0):
        make_tree(rng, f"{folder}/{name}", depth - 1)


def lines_in(tree, folder):
    contents, _ = tree.get(os.path.join(folder, ".holecopy"), (b"", None))
    return contents.decode().splitlines()


def policy_of(path, source, destination, default):
    folder, name = os.path.split(path)
    if f"allocated {name}" in lines_in(source, folder) + lines_in(destination, folder):
        return "fill"
    while True:
        for line in lines_in(source, folder):
            if not line.startswith("allocated "):
                return line
        if folder == "":
            return default
        folder = os.path.dirname(folder)


def marked_paths(tree):
    return {path for path in tree if f"allocated {os.path.basename(path)}" in lines_in(tree, os.path.dirname(path))}


def marks_at_risk(source, destination):
    """The paths that only DEST marks, in a policy file that the copy would replace."""
    for path in sorted(source.keys() | destination.keys()):
        folder, name = os.path.split(path)
        if os.path.join(folder, ".holecopy") in source:
            if f"allocated {name}" in set(lines_in(destination, folder)) - set(lines_in(source, folder)):
                yield folder, name


def data_blocks(path):
    return [at for start, end in data_ranges(path) for at in range(start, end, BLOCK)]


def expected_blocks(path, contents, policy):
    every = range(0, len(contents), BLOCK)
    nonzero = [at for at in every if any(contents[at : at + BLOCK])]
    return {"fill": list(every), "keep": data_blocks(path), "dig 1": nonzero}[policy]


def check_copy(seed):
    rng = random.Random(seed)
    s, d = f"s{seed}", f"d{seed}"
    make_tree(rng, s, 2)
    make_tree(rng, d, rng.randrange(3))
    default = rng.choice(["keep", "dig 1", "fill"])
    source, before = snapshot(s), snapshot(d)

    for folder, name in marks_at_risk(source, before):
        assert "would lose its mark" in run("--replace", s, d, code=2).stderr, seed
        if os.path.join(folder, name) in source:
            with open(os.path.join(s, folder, ".holecopy"), "a") as file:
                file.write(f"\nallocated {name}")
        else:
            os.remove(os.path.join(d, folder, name))
    source, before = snapshot(s), snapshot(d)

    # A name that's taken stops the whole copy, and a dry run changes nothing.
    if any(path in before and contents is not None for path, (contents, _) in source.items()):
        run("--policy", default, s, d, code=2)
    run("--dry-run", "--replace", "--policy", default, s, d)
    assert snapshot(d) == before, seed

    # The marks that DEST started with still hold when the command is repeated.
    for _ in range(2):
        report = run("--replace", "--policy", default, s, d).stdout
        check_outcome(seed, report, source, before, default)


def check_outcome(seed, report, source, before, default):
    s, d = f"s{seed}", f"d{seed}"
    after = snapshot(d)
    assert snapshot(s) == source, seed
    assert after.keys() == source.keys() | before.keys(), seed
    assert all(after[path] == before[path] for path in before.keys() - source.keys()), seed
    assert all(after[path][0] == source[path][0] for path in source), seed
    assert marked_paths(after) >= marked_paths(source) | marked_paths(before), seed

    files = {path: contents for path, (contents, _) in source.items() if type(contents) is bytes}
    assert f"(total of {len(files)} file" in report, seed
    for path, contents in files.items():
        expected = expected_blocks(f"{s}/{path}", contents, policy_of(path, source, before, default))
        assert data_blocks(f"{d}/{path}") == expected, (seed, path)


def test_random_trees():
    for seed in range(60):
        check_copy(seed)


def disturb(rng, top):
    """Changes some of the files and links below `top`, but no policy file."""
    for path, (contents, _) in sorted(snapshot(top).items()):
        full = f"{top}/{path}"
        if type(contents) is str and rng.random() < 0.3:
            os.remove(full)
            os.symlink(rng.choice(FILES), full)
        if type(contents) is not bytes or path.endswith(".holecopy"):
            continue
        time, length = os.stat(full).st_mtime_ns, len(contents)
        change = rng.choice(["byte", "length", "time", "mode", "holes", "zeros", *["nothing"] * 5])
        if change == "byte" and length > 0:
            make(full, length, [(0, contents), (rng.randrange(length), b"!")])
        elif change == "length":
            os.truncate(full, length + BLOCK)
        elif change == "time":
            time += rng.choice([-1, 1])
        elif change == "mode":
            os.chmod(full, rng.choice([0o600, 0o4644]))
        elif change in ["holes", "zeros"]:
            blocks = expected_blocks(full, contents, "dig 1" if change == "holes" else "fill")
            make(full, length, [(at, contents[at : at + BLOCK]) for at in blocks])
        os.utime(full, ns=(time, time))


def details(path):
    status = os.stat(path)
    return stat.S_IMODE(status.st_mode), status.st_mtime_ns


def details_for_copy(path):
    mode, time = details(path)
    return mode & 0o777, time


def standing_of(s, d, path, source, before, policy, by_content):
    """Why the path is copied, or that it's current, by "Refreshing a copy" in README.md."""
    if path not in before:
        return "new"
    ours, theirs = source[path][0], before[path][0]
    if type(ours) is str or type(theirs) is str:
        return "current" if ours == theirs else "changed"
    original, copy = os.stat(f"{s}/{path}"), os.stat(f"{d}/{path}")
    is_same = ours == theirs if by_content else original.st_mtime_ns == copy.st_mtime_ns
    is_altered = details(f"{d}/{path}") != details_for_copy(f"{s}/{path}")
    if len(ours) != len(theirs) or not is_same or (copy.st_nlink > 1 and is_altered):
        return "changed"
    has_holes = data_blocks(f"{d}/{path}") != list(range(0, len(theirs), BLOCK))
    return "holes" if policy == "fill" and has_holes else "current"


def check_refresh(seed):
    """Returns the standings that came up."""
    rng = random.Random(seed)
    s, d, week = f"s{seed}", f"d{seed}", f"week{seed}"
    make_tree(rng, s, 2)
    run(s, d)
    disturb(rng, s)
    disturb(rng, d)
    os.mkdir(week)
    for number, (path, (contents, _)) in enumerate(sorted(snapshot(d).items())):
        if contents is not None and rng.random() < 0.1:
            os.remove(f"{d}/{path}")
        elif type(contents) is bytes and rng.random() < 0.4:
            os.link(f"{d}/{path}", f"{week}/{number}")

    default, by_content = rng.choice(["keep", "dig 1", "fill"]), rng.random() < 0.5
    options = ["--refresh", "--brief", "--policy", default, *["--by-content"] * by_content]
    source, before = snapshot(s), snapshot(d)
    backup = lambda: {name: (file[0], details(f"{week}/{name}")) for name, file in snapshot(week).items()}
    last_week = backup()
    paths = sorted((path for path in source if source[path][0] is not None), key=lambda path: path.split("/"))
    policies = {path: policy_of(path, source, before, default) for path in paths}
    standings = {path: standing_of(s, d, path, source, before, policies[path], by_content) for path in paths}
    copies = [f"{standing} {path}" for path, standing in standings.items() if standing != "current"]
    counts = lambda word: f"{len(copies)} {word}, {len(paths) - len(copies)} current"

    assert run("-n", *options, s, d).stdout.splitlines() == [*copies, counts("to copy")], seed
    assert snapshot(d) == before, seed
    assert run(*options, s, d).stdout.splitlines() == [*copies, counts("copied")], seed
    after = snapshot(d)
    assert snapshot(s) == source and backup() == last_week and after.keys() == source.keys(), seed
    for path, standing in standings.items():
        contents, (inode, _) = after[path]
        if standing == "current":
            assert (contents, inode) == (before[path][0], before[path][1][0]), (seed, path)
        if standing != "current" or by_content:
            assert contents == source[path][0], (seed, path)
        if type(contents) is bytes:
            assert details(f"{d}/{path}") == details_for_copy(f"{s}/{path}"), (seed, path)
            if standing != "current" or policies[path] == "fill":
                expected = expected_blocks(f"{s}/{path}", contents, policies[path])
                assert data_blocks(f"{d}/{path}") == expected, (seed, path)

    # A second run finds nothing to do, and touches no file.
    assert run(*options, s, d).stdout == f"0 copied, {len(paths)} current\n", seed
    again = snapshot(d)
    assert all(again[path] == after[path] for path in paths), seed
    return set(standings.values())


def test_random_refreshes():
    assert set().union(*map(check_refresh, range(80))) == {"new", "changed", "holes", "current"}


def is_excluded(path, patterns):
    """Whether a pattern matches the name, or a folder above it."""
    expressions = [".*".join(map(re.escape, pattern.split("*"))) for pattern in patterns]
    return any(re.fullmatch(expression, name) for expression in expressions for name in path.split("/"))


def check_exclusion(seed):
    """Returns whether the copy started."""
    rng = random.Random(seed)
    s, d = f"s{seed}", f"d{seed}"
    make_tree(rng, s, 2)
    make_tree(rng, d, 2)
    patterns = rng.sample(["a", "A", "* *", "#*", "x", "y*", "?", "*l*", ".*", "*n*k", "s*"], rng.randrange(1, 4))
    default = rng.choice(["keep", "dig 1", "fill"])
    options = ["--replace", "--policy", default, *(f"--exclude={pattern}" for pattern in patterns)]
    source, before = snapshot(s), snapshot(d)
    kept = {path: entry for path, entry in source.items() if not is_excluded(path, patterns)}
    excluded = [path for path in source.keys() - kept.keys() if os.path.dirname(path) in ["", *kept]]

    if any(os.path.join(folder, ".holecopy") in kept for folder, _ in marks_at_risk(source, before)):
        assert "would lose its mark" in run(*options, s, d, code=2).stderr, seed
        assert snapshot(d) == before, seed
        return False

    done = run(*options, s, d)
    after = snapshot(d)
    assert snapshot(s) == source and after.keys() == kept.keys() | before.keys(), seed
    assert all(after[path] == before[path] for path in before.keys() - kept.keys()), seed
    assert all(after[path][0] == kept[path][0] for path in kept), seed

    files = {path: contents for path, (contents, _) in kept.items() if type(contents) is bytes}
    total = f"(total of {len(files)} file{'s' * (len(files) != 1)})\n"
    assert done.stdout.endswith(total + f"{len(excluded)} excluded\n" * bool(excluded)) and done.stderr == "", seed
    for path, contents in files.items():
        policy = policy_of(path, source, before, default)
        assert data_blocks(f"{d}/{path}") == expected_blocks(f"{s}/{path}", contents, policy), (seed, path)

    # The same options restore the backup.
    run(*options, d, f"r{seed}")
    contents_of = lambda tree: {path: entry[0] for path, entry in tree.items() if not is_excluded(path, patterns)}
    assert {path: entry[0] for path, entry in snapshot(f"r{seed}").items()} == contents_of(after), seed

    # They still work once what they leave out is gone, and it's no longer counted.
    subprocess.run(["rm", "-rf", *(f"{s}/{path}" for path in excluded)], check=True)
    assert run(*options, s, d).stdout.endswith(total), seed
    return True


def test_random_exclusions():
    assert 60 < sum(map(check_exclusion, range(120))) < 120


run_tests(globals())
