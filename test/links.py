#!/usr/bin/env -S python3 -B
"""Copies trees whose links lead into the destination."""
import random
from common import *


def test_a_link_does_not_destroy_the_only_copy():
    write_all({"s/a.img": "alpha\n", "d/disk.img": "precious\n"})
    os.symlink("../d/disk.img", "s/disk.img")
    for options in ["--refresh", "--replace", "--refresh --by-content --brief", "-n --refresh"]:
        assert "s/disk.img: " in refusal(*options.split(), "s", "d")


def test_a_chain_is_followed_as_far_as_the_system_does():
    write_all({"s/disk.img": "new", "d/disk.img": "precious"})
    os.symlink("d/disk.img", "1")
    for number in range(2, 40):
        os.symlink(str(number - 1), str(number))
    os.symlink("../39", "s/far")
    assert open("s/far").read() == "precious"
    assert run("--replace", "s", "d", code=2).stderr == (
        "holecopy: s/far: it leads to d/disk.img, which this run would replace\n"
    )


def test_a_link_that_leads_to_no_file_is_copied():
    write_all({"s/disk.img": "new", "d/disk.img": "old"})
    targets = ["../d", "../d/", "../d/disk.img/", "../d/disk.img/../disk.img", "/", "/dev", "n" * 300]
    for number, target in enumerate(targets):
        os.symlink(target, f"s/{number}")
    run("--replace", "s", "d")
    assert [os.readlink(f"d/{number}") for number in range(len(targets))] == targets


def test_many_links_to_other_names_cost_little():
    for side in "sd":
        os.mkdir(side)
    for number in range(10_000):
        for side in "sd":
            open(f"{side}/{number}.img", "w").close()
        os.link(f"d/{number}.img", f"d/{number}.old")
    without = seconds_to_plan("--replace", "s", "d")
    for number in range(10_000):
        os.symlink(f"../d/{number}.old", f"s/{number}.link")
    with_links = seconds_to_plan("--replace", "s", "d")
    assert with_links < 4 * without + 1, (with_links, without)


PATHS = ["a", "b", "c", "x/a", "x/b"]  # in SOURCE, in DEST, and in a third folder


def make_trees(rng, top):
    """Each path is missing, a file, another name of a file in DEST, or a link to any of the paths.
    A link's target is relative, absolute, or by way of a link to a folder."""
    for side in "dso":
        os.makedirs(f"{top}/{side}/x")
        os.symlink(f"{side}/x", f"{top}/into {side}")
    in_destination = []
    for side in "dso":
        for path in (f"{top}/{side}/{name}" for name in PATHS):
            kind = rng.choice(["missing", "file", "file", "link", "link" if side == "s" else "name"])
            if kind == "file":
                write(path, rng.choice(["old", "newer"]))
                os.utime(path, (0, 1000))
                in_destination += [path] * (side == "d")
            elif kind == "name" and in_destination:
                os.link(rng.choice(in_destination), path)
            elif kind == "link":
                there, name = rng.choice("ddso"), rng.choice(PATHS)
                relative = os.path.relpath(f"{top}/{there}/{name}", os.path.dirname(path))
                absolute = os.path.abspath(f"{top}/{there}/{name}")
                os.symlink(rng.choice([relative, absolute, f"{os.getcwd()}/{top}/into {there}/../{name}"]), path)


def check_links(seed):
    """Returns whether the run was refused."""
    rng = random.Random(seed)
    s, d = f"{seed}/s", f"{seed}/d"
    make_trees(rng, str(seed))
    option, excluded = rng.choice(["--replace", "--refresh"]), rng.choice(["a", "x", "none", "none"])
    source, before = snapshot(s), snapshot(d)
    kept = {path: contents for path, (contents, _) in source.items() if excluded not in path.split("/")}
    ends = {
        path: os.path.relpath(os.path.realpath(f"{s}/{path}"), d)
        for path, contents in kept.items()
        if type(contents) is str and os.path.isfile(f"{s}/{path}")
    }
    is_replaced = lambda path: path in kept and (option == "--replace" or kept[path] != before[path][0])
    at_risk = {link for link, end in ends.items() if is_replaced(end)}

    for dry_run in [["-n"], []]:
        done = run(*dry_run, option, "--exclude", excluded, s, d, code=2 if at_risk else 0)
        assert {line.split(": ")[1] for line in done.stderr.splitlines()} == {f"{s}/{link}" for link in at_risk}, seed

    # Whatever the rule said, each file that a link led to is still the same one.
    after = snapshot(d)
    assert all(after[end][1][0] == before[end][1][0] for end in ends.values() if end in before), seed
    assert after == before if at_risk else all(after[path][0] == kept[path] for path in kept), seed
    return bool(at_risk)


def test_no_file_that_a_random_link_leads_to_is_replaced():
    assert 50 < sum(map(check_links, range(300))) < 250


run_tests(globals())
