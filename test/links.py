#!/usr/bin/env -S python3 -B
"""Copies trees whose links lead into the destination."""
from common import *


def test_a_link_does_not_destroy_the_only_copy():
    write_all({"s/a.img": "alpha\n", "d/disk.img": "precious\n"})
    os.symlink("../d/disk.img", "s/disk.img")
    before = snapshot("d")
    for options in ["--refresh", "--replace", "--refresh --by-content --brief", "-n --refresh"]:
        refusal = run(*options.split(), "s", "d", code=2)
        assert refusal.stdout == "" and "s/disk.img: " in refusal.stderr
        assert snapshot("d") == before


run_tests(globals())
