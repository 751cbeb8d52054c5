#!/usr/bin/env -S python3 -B
"""Disturbs the program while it's in the middle of a file."""
import os
import signal
import subprocess
import time
from common import *

DRAFT = "d/.holecopy-draft"
LENGTH = GIB

skip_unless_free(2 * LENGTH)


def start_and_pause():
    """Returns the process, stopped partway through s/b."""
    write("s/a", "first")
    make("s/b", LENGTH)
    write("s/c", "last")
    process = subprocess.Popen(
        [os.environ["PROGRAM"], "--policy", "fill", "s", "d"],
        stdout=subprocess.DEVNULL,
        stderr=subprocess.PIPE,
        text=True,
    )
    while not (os.path.exists("d/a") and os.path.exists(DRAFT) and occupied(DRAFT) > 0):
        assert process.poll() is None, process.stderr.read()
        time.sleep(0.001)
    process.send_signal(signal.SIGSTOP)
    return process


def test_ctrl_c_removes_the_draft():
    process = start_and_pause()
    process.send_signal(signal.SIGINT)
    process.send_signal(signal.SIGCONT)
    assert process.wait() == -signal.SIGINT
    assert os.listdir("d") == ["a"]


def test_a_second_run_is_kept_out_and_recovers_from_a_kill():
    process = start_and_pause()
    try:
        assert "another run is using it" in run("--replace", "s", "d", code=2).stderr
    finally:
        process.kill()
        process.wait()
    assert sorted(os.listdir("d")) == [".holecopy-draft", "a"]
    run("--replace", "s", "d")
    assert sorted(os.listdir("d")) == ["a", "b", "c"]
    expect_same_bytes("s/b", "d/b")


def test_a_file_that_is_written_meanwhile_is_not_kept():
    process = start_and_pause()
    with open("s/b", "r+b") as file:
        file.write(b"new")
    process.send_signal(signal.SIGCONT)
    assert "s/b: it has changed" in process.stderr.read()
    assert process.wait() == 1
    assert sorted(os.listdir("d")) == ["a", "c"]


run_tests(globals())
