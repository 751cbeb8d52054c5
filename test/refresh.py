#!/usr/bin/env -S python3 -B
"""Refreshes real copies."""
import resource
import shutil
from common import *

skip_unless_holes_work()


def test_a_refresh_copies_only_what_is_new_or_changed():
    write_all({"s/a.img": "alpha\n", "s/vm/b.img": "beta\n", "t/a.img": "ALPHA\n", "t/vm/b.img": "beta\n"})
    write_all({"u/a.img": "alpha, grown\n", "u/c.img": "gamma\n"})
    assert brief("s", "d") == "new a.img\nnew vm/b.img\n2 copied, 0 current\n"
    before = snapshot("d")
    assert brief("--policy", "fill", "s", "d") == "0 copied, 2 current\n"
    assert snapshot("d")["a.img"] == before["a.img"]

    before = snapshot("d")
    assert brief("-n", "--by-content", "t", "d") == "changed a.img\n1 to copy, 1 current\n"
    assert snapshot("d") == before
    assert brief("u", "d") == "changed a.img\nnew c.img\n2 copied, 0 current\n"
    assert snapshot("d")["vm/b.img"] == before["vm/b.img"]


def test_a_file_that_gets_a_mark_is_copied_again_without_holes():
    for top in ["s", "m"]:
        write_all({f"{top}/a.img": "alpha\n", f"{top}/z.img": "\0" * 4096 + "end\n"})
    write("m/.holecopy", "dig 4K\nallocated z.img\n")
    assert brief("--policy", "dig 4K", "s", "d") == "new a.img\nnew z.img\n2 copied, 0 current\n"
    assert data_ranges("d/z.img") == [(4096, 4100)]
    assert brief("--by-content", "m", "d") == "new .holecopy\nholes z.img\n2 copied, 1 current\n"
    assert data_ranges("d/z.img") == [(0, 4100)]


def test_a_lost_mark_and_by_content_without_refresh_are_refused():
    write_all({"s/.holecopy": "dig\n", "s/db.img": "rows\n"})
    write_all({"d/.holecopy": "allocated db.img\n", "d/db.img": "rows\n"})
    for options, word in [(["--refresh", "--brief"], "mark"), ([], "--refresh")]:
        assert word in refusal(*options, "--by-content", "s", "d")


def test_huge_disks_are_compared_by_their_data_alone():
    for side in ["s", "d"]:
        make(f"{side}/empty", 500 * GIB)
        make(f"{side}/zeros", TIB, [(GIB if side == "s" else 2 * GIB, bytes(MIB))])
        make(f"{side}/in copy", TIB, [(TIB - 1, b"x" if side == "d" else b"")])
        make(f"{side}/in source", TIB, [(TIB - 1, b"x" if side == "s" else b"")])
    limits = resource.getrlimit(resource.RLIMIT_CPU)
    try:
        resource.setrlimit(resource.RLIMIT_CPU, (20, limits[1]))
        assert brief("--by-content", "s", "d") == "changed in copy\nchanged in source\n2 copied, 2 current\n"
    finally:
        resource.setrlimit(resource.RLIMIT_CPU, limits)


def test_a_preallocated_copy_has_no_holes():
    if subprocess.check_output(["stat", "-f", "-c", "%T", "."], text=True) == "tmpfs\n":
        return  # It can't show preallocated space.
    write("s/.holecopy", "allocated whole\nallocated most")
    for name, size in [("whole", MIB), ("most", MIB - 4 * KIB)]:
        make(f"s/{name}", MIB)
        make(f"d/{name}", MIB, preallocated=[(0, size)])
        shutil.copystat(f"s/{name}", f"d/{name}")
    assert brief("s", "d") == "new .holecopy\nholes most\n2 copied, 1 current\n"


def acl_of(path):
    return [os.getxattr(path, name) for name in os.listxattr(path) if name == "system.posix_acl_access"]


def test_an_acl_reaches_a_current_file_but_not_last_weeks_backup():
    for number, (ours, theirs) in enumerate([([7], []), ([], [7]), ([7], [8])]):
        s, d, week = (f"{number}/{name}" for name in ["s", "d", "week"])
        for side, users in [(s, ours), (d, theirs)]:
            for name in ["alone", "linked"]:
                write(f"{side}/{name}", "bytes")
                os.utime(f"{side}/{name}", (0, 1000))
                os.chmod(f"{side}/{name}", 0o750)
                if users:
                    share(f"{side}/{name}", users)
        if acl_of(f"{s}/alone") == acl_of(f"{d}/alone"):
            return  # This disk has no ACLs.
        os.link(f"{d}/linked", week)
        old_acl, inode = acl_of(week), os.stat(f"{d}/alone").st_ino

        assert needed_room("-n", "--refresh", s, d) == 4 * KIB + 516 + (8 * KIB if ours else 0)
        assert brief(s, d) == "changed linked\n1 copied, 1 current\n"
        assert acl_of(f"{d}/alone") == acl_of(f"{d}/linked") == acl_of(f"{s}/alone")
        assert acl_of(week) == old_acl and os.stat(f"{d}/alone").st_ino == inode
        assert needed_room("-n", "--refresh", s, d) == 0


def test_a_source_that_is_linked_into_the_destination_is_not_altered():
    write_all({"s/plain": "bytes", "s/tool": "bytes"})
    os.chmod("s/tool", 0o4755)
    os.mkdir("d")
    for name in ["plain", "tool"]:
        os.link(f"s/{name}", f"d/{name}")
    assert brief("s", "d") == "changed tool\n1 copied, 1 current\n"
    assert os.stat("s/tool").st_mode & 0o7777 == 0o4755


run_tests(globals())
