#!/usr/bin/env -S python3 -B
"""Disturbs the program while it's in the middle of a file."""
import os
import signal
import shutil
import subprocess
import time
from common import *

DRAFT = "d/.holecopy-draft"
LENGTH = GIB

skip_unless_free(2 * LENGTH)


def draft_size():
    try:
        return occupied(DRAFT)
    except FileNotFoundError:
        return 0


def start_and_pause(*options, big="b"):
    """Returns the process, stopped partway through the big file."""
    write("s/a", "first")
    make(f"s/{big}", LENGTH)
    write("s/c", "last")
    process = subprocess.Popen(
        [os.environ["PROGRAM"], *options, "--policy", "fill", "s", "d"],
        stdout=subprocess.DEVNULL,
        stderr=subprocess.PIPE,
        text=True,
    )
    while not (os.path.exists("d/a") and draft_size() > MIB):
        assert process.poll() is None, process.stderr.read()
        time.sleep(0.001)
    process.send_signal(signal.SIGSTOP)
    return process


def test_ctrl_c_removes_the_draft():
    process = start_and_pause()
    process.send_signal(signal.SIGINT)
    process.send_signal(signal.SIGCONT)
    assert process.wait() == -signal.SIGINT
    assert os.listdir("d") == ["a"]


def test_a_second_run_is_kept_out_and_recovers_from_a_kill():
    process = start_and_pause()
    try:
        assert "another run is using it" in run("--replace", "s", "d", code=2).stderr
    finally:
        process.kill()
        process.wait()
    assert sorted(os.listdir("d")) == [".holecopy-draft", "a"]
    run("--replace", "s", "d")
    assert sorted(os.listdir("d")) == ["a", "b", "c"]
    expect_same_bytes("s/b", "d/b")


def test_a_file_that_is_written_meanwhile_is_not_kept():
    process = start_and_pause()
    with open("s/b", "r+b") as file:
        file.write(b"new")
    process.send_signal(signal.SIGCONT)
    assert "s/b: it has changed" in process.stderr.read()
    assert process.wait() == 1
    assert sorted(os.listdir("d")) == ["a", "c"]


def check_folders_made_meanwhile(options):
    """The run has filled those that start with a, is in b, and has yet to reach those with z. Each
    of its own is moved away, or removed so that its inode's number may be used again."""
    taken = [f"{turn}-{had}-{fate}" for turn in "az" for had in ["new", "had"] for fate in ["moved", "removed"]] + ["b"]
    for folder in taken + ["zz"]:
        write_all({f"s/{folder}/a": "bytes", f"s/{folder}/in/a": "bytes"})
        if "had" in folder:
            os.makedirs(f"d/{folder}/in")
    process = start_and_pause(*options, big="b/b")
    try:
        for folder in taken:
            if "removed" in folder:
                shutil.rmtree(f"d/{folder}", ignore_errors=True)
            elif os.path.exists(f"d/{folder}"):
                os.rename(f"d/{folder}", folder)
            os.mkdir(f"d/{folder}", 0o700)
            write(f"d/{folder}/a", "secret")
            if os.path.exists(f"{folder}/in"):
                os.rename(f"{folder}/in", f"d/{folder}/in")  # It's theirs now, though the run knows it.
        theirs = lambda: [(snapshot(f"d/{folder}"), os.stat(f"d/{folder}").st_ctime_ns) for folder in taken]
        before = theirs()
    finally:
        process.send_signal(signal.SIGCONT)
    named = [line.split(": ")[1] for line in process.stderr.read().splitlines()]
    assert process.wait() == 1 and sorted(named) == sorted(f"d/{folder}" for folder in taken), named
    assert theirs() == before
    assert open("d/c").read() == "last" and open("d/zz/in/a").read() == "bytes"


def test_folders_that_are_made_during_a_copy_are_left_alone():
    check_folders_made_meanwhile([])


def test_folders_that_are_made_during_a_refresh_are_left_alone():
    check_folders_made_meanwhile(["--refresh"])


run_tests(globals())
