#!/usr/bin/env -S python3 -B
"""Checks real trees that have more in them than plain files."""
import os
import resource
from common import *


def test_links_are_copied_and_pipes_are_skipped():
    write("s/disk", "bytes")
    write("outside", "mine")
    targets = {"near": "./disk", "far": "/no/such//place", "loop": "."}
    for name, target in targets.items():
        os.symlink(target, f"s/{name}")
    os.mkfifo("s/pipe")
    os.mkdir("d")
    os.symlink("../outside", "d/disk")

    assert "s/pipe: skipped" in run("--replace", "s", "d").stderr
    assert sorted(os.listdir("d")) == ["disk", "far", "loop", "near"]
    assert {name: os.readlink(f"d/{name}") for name in targets} == targets
    assert open("d/disk").read() == "bytes" and open("outside").read() == "mine"


def test_modes_and_times_are_kept():
    write("s/sub/disk", "bytes")
    os.mkdir("s/empty")
    for path, mode in [("s/sub/disk", 0o440), ("s/sub", 0o2750), ("s", 0o711)]:
        os.chmod(path, mode)
        os.utime(path, (0, 1_000_000))
    run("s/", "d/")
    for path in ["sub/disk", "sub", "empty", ""]:
        source, copy = os.stat(f"s/{path}"), os.stat(f"d/{path}")
        assert (source.st_mode, source.st_mtime_ns) == (copy.st_mode, copy.st_mtime_ns), path


def test_the_destination_may_be_the_working_folder():
    write("s/disk", "bytes")
    os.makedirs("d/below")
    os.chdir("d")
    run("../s", ".")
    os.chdir("below")
    run("--replace", "../../s", "..")
    assert open("../disk").read() == "bytes"


def test_a_folder_with_two_policies_is_refused():
    write_all({"s/.holecopy": "keep\nfill\n", "s/a.img": "alpha\n"})
    assert "only one policy" in refusal("s", "d")


def test_a_name_that_is_taken_is_refused():
    write_all({"s/a.img": "alpha\n", "s/b.img": "beta\n", "d/b.img": "older\n"})
    assert "--replace" in refusal("s", "d")


def test_a_file_that_has_become_a_folder_stops_a_refresh():
    write_all({"s/a.img": "alpha\n", "s/vm/disk.img": "disk\n", "d/vm": "once a file\n"})
    assert "d/vm: " in refusal("--refresh", "--brief", "s", "d")


def test_a_draft_that_was_left_is_removed():
    write_all({"s/a.img": "alpha\n", "d/.holecopy-draft": "half a co"})
    assert brief("s", "d") == "new a.img\n1 copied, 0 current\n"
    assert os.listdir("d") == ["a.img"]
    assert brief("d", "r") == "new a.img\n1 copied, 0 current\n"


def test_a_draft_under_an_excluded_name_stays_and_stops_the_run():
    write_all({"s/a.img": "alpha\n", "s/.holecopy-draft": "ours\n", "d/.holecopy-draft": "theirs\n"})
    assert "d/.holecopy-draft: " in refusal("--refresh", "--brief", "--exclude", ".*", "s", "d")


def test_a_path_may_be_longer_than_the_kernel_takes():
    def descend(top, step):
        folder = os.open(top, os.O_RDONLY)
        for _ in range(30):
            step(folder)
            folder = os.open("n" * 200, os.O_RDONLY, dir_fd=folder)
        return folder

    os.mkdir("s")
    bottom = descend("s", lambda folder: os.mkdir("n" * 200, dir_fd=folder))
    disk = os.open("disk", os.O_WRONLY | os.O_CREAT, dir_fd=bottom)
    os.pwrite(disk, b"x", MIB)
    os.close(disk)
    run("s", "d")
    copy = os.open("disk", os.O_RDONLY, dir_fd=descend("d", lambda folder: None))
    assert os.pread(copy, 9, MIB - 1) == b"\0x"


def test_a_limit_on_the_size_of_files_is_found_beforehand():
    write("s/a", "bytes")
    make("s/b", MIB + 1)
    limits = resource.getrlimit(resource.RLIMIT_FSIZE)
    try:
        resource.setrlimit(resource.RLIMIT_FSIZE, (MIB, limits[1]))
        assert "d/b: it's too large" in run("s", "d", code=2).stderr
        assert not os.path.exists("d")
        resource.setrlimit(resource.RLIMIT_FSIZE, (MIB + 1, limits[1]))
        run("s", "d")
    finally:
        resource.setrlimit(resource.RLIMIT_FSIZE, limits)


def test_marking_every_file_costs_little():
    names = [f"disk-{number:06}.img" for number in range(60_000)]
    os.mkdir("s")
    for name in names:
        open(f"s/{name}", "w").close()
    unmarked = seconds_to_plan("s", "d")
    for side in ["s", "d"]:
        write(f"{side}/.holecopy", "".join(f"allocated {name}\n" for name in names))
    marked = seconds_to_plan("--replace", "s", "d")
    assert marked < 3 * unmarked + 0.5, (marked, unmarked)


run_tests(globals())
