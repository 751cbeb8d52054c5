#!/usr/bin/env -S python3 -B
"""Leaves names out of real copies."""
from common import *

skip_unless_holes_work()


def excluding(*patterns):
    return [word for pattern in patterns for word in ["--exclude", pattern]]


def test_a_pattern_matches_whole_names_at_any_depth():
    write_all({"s/top.vswp": "swap one\n", "s/vm/disk.img": "disk\n", "s/vm/disk.vswp": "swap two\n"})
    write_all({"s/vm/disk.vswp.txt": "about swap\n", "s/vm/LOUD.VSWP": "loud\n"})
    assert brief(*excluding("*.vswp"), "s", "d") == (
        "new vm/LOUD.VSWP\nnew vm/disk.img\nnew vm/disk.vswp.txt\n3 copied, 0 current, 2 excluded\n"
    )
    assert brief(*excluding("s", "disk"), "s", "d") == "new top.vswp\nnew vm/disk.vswp\n2 copied, 3 current\n"
    assert brief("-n", "--by-content", *excluding("vm"), "s", "d") == "0 to copy, 1 current, 1 excluded\n"


def test_only_a_star_is_special_and_a_folder_counts_once():
    write_all({"s/.lck": "lock\n", "s/a?.img": "odd\n", "s/a1.img": "one\n", "s/aba": "short\n"})
    write_all({"s/abba": "four\n", "s/abbaba": "six\n", "s/vm.lck/owner": "me\n", "s/vm.lck/inner.lck": "lock\n"})
    report = brief(*excluding("*.lck", "vm*", "a?.img", "ab*ba"), "s", "d")
    assert report == "new a1.img\nnew aba\n2 copied, 0 current, 5 excluded\n"
    assert sorted(os.listdir("d")) == ["a1.img", "aba"]


def test_the_destination_keeps_what_it_has_under_an_excluded_name():
    write_all({"s/a.img": "alpha\n", "s/cache": "a file here\n", "s/old.img": "newer and longer\n"})
    write_all({"d/cache/kept.txt": "kept\n", "d/old.img": "older\n"})
    write_all({"t/a.img": "alpha\n", "t/cache/kept.txt": "kept\n", "t/old.img": "older\n"})
    before = snapshot("d")
    assert brief(*excluding("cache", "old.img"), "s", "d") == "new a.img\n1 copied, 0 current, 2 excluded\n"
    assert before.items() <= snapshot("d").items()
    assert brief("-n", "--by-content", "t", "d") == "0 to copy, 3 current\n"


def test_a_pattern_that_is_empty_or_has_a_slash_is_refused():
    write("s/vm/disk.vswp", "swap\n")
    for pattern in ["vm/disk.vswp", ""]:
        assert "--exclude" in refusal(*excluding(pattern), "s", "d") and not os.path.exists("d")


def test_an_excluded_policy_file_is_obeyed():
    for top, policy in [("s", "dig 4K\n"), ("m", "fill\n")]:
        write_all({f"{top}/.holecopy": policy, f"{top}/z.img": "\0" * 8192 + "end\n"})
    assert brief(*excluding(".*"), "s", "d") == "new z.img\n1 copied, 0 current, 1 excluded\n"
    assert data_ranges("d/z.img") == [(8192, 8196)]
    assert brief("--by-content", *excluding(".*"), "m", "d") == "holes z.img\n1 copied, 0 current, 1 excluded\n"
    assert data_ranges("d/z.img") == [(0, 8196)] and os.listdir("d") == ["z.img"]


def test_an_excluded_policy_file_is_refused_for_its_mistakes():
    for line, word in [("alocated a.img\n", ".holecopy"), ("allocated a.img # main\n", "marked")]:
        write_all({"s/.holecopy": line, "s/a.img": "alpha\n"})
        assert word in refusal("--refresh", "--brief", *excluding(".*"), "s", "d")

    write("s/.policy", "fill\n")
    os.remove("s/.holecopy")
    os.symlink(".policy", "s/.holecopy")
    assert "s/.holecopy: " in run(*excluding(".*"), "s", "d", code=2).stderr


def test_a_backup_that_lacks_a_marked_swap_file_is_restored():
    write_all({"s/vm/.holecopy": "allocated vm.vswp\n", "s/vm/disk.img": "disk\n", "s/vm/vm.vswp": "swap\n"})
    copies = "new vm/.holecopy\nnew vm/disk.img\n2 copied, 0 current"
    assert brief(*excluding("*.vswp"), "s", "d") == f"{copies}, 1 excluded\n"
    assert brief(*excluding("*.vswp"), "d", "r") == f"{copies}\n"
    assert "vm.vswp" in refusal("--refresh", "--brief", *excluding("*.lck"), "d", "q")
    assert brief("--by-content", *excluding(".*", "*.vswp"), "d", "r") == "0 copied, 1 current, 1 excluded\n"

    os.remove("s/vm/vm.vswp")
    assert brief(*excluding("*.vswp"), "s", "d") == "0 copied, 2 current\n"


def test_a_name_need_not_be_utf8():
    write_all({b"s/swap\xa9": "swap", "s/swapé": "kept"})
    assert brief(*excluding(b"*\xa9"), "s", "d") == "new swapé\n1 copied, 0 current, 1 excluded\n"


def test_an_excluded_copy_is_not_altered_through_another_name():
    write_all({"s/disk": "bytes", "s/disk.old": "bytes", "d/disk": "bytes"})
    os.link("d/disk", "d/disk.old")
    os.chmod("d/disk", 0o604)
    assert brief("--by-content", *excluding("*.old"), "s", "d") == "changed disk\n1 copied, 0 current, 1 excluded\n"
    assert os.stat("d/disk.old").st_mode & 0o777 == 0o604


def test_a_huge_folder_that_is_nearly_all_excluded():
    names = [f"disk-{number:06}.vswp" for number in range(60_000)]
    write_all({"s/.holecopy": "".join(f"allocated {name}\n" for name in names), "s/web.img": "disk"})
    for name in names:
        open(f"s/{name}", "w").close()
    assert brief(*excluding("*.vswp", ".*"), "s", "d") == "new web.img\n1 copied, 0 current, 60001 excluded\n"
    assert brief(*excluding("*.vswp"), "s", "d") == "new .holecopy\n1 copied, 1 current, 60000 excluded\n"


run_tests(globals())
