#!/usr/bin/env -S python3 -B
"""Copies files that other programs have open."""
import ctypes
import itertools
import mmap
import threading
import time
from concurrent.futures import ThreadPoolExecutor
from common import *

skip_unless_free(512 * MIB)

READ_WRITE = mmap.PROT_READ | mmap.PROT_WRITE

libc = ctypes.CDLL(None)
libc.mmap.restype = ctypes.c_void_p
libc.mmap.argtypes = [ctypes.c_void_p, ctypes.c_size_t, ctypes.c_int, ctypes.c_int, ctypes.c_int, ctypes.c_long]
libc.munmap.argtypes = [ctypes.c_void_p, ctypes.c_size_t]


def map_page(path, flags, protection, sharing):
    """Leaves no descriptor open, as Python's own mmap would."""
    file = os.open(path, flags)
    address = libc.mmap(None, 4 * KIB, protection, sharing, file, 0)
    os.close(file)
    return address


def test_a_direct_write_that_is_under_way_is_not_missed():
    make("s/vm.img", 256 * MIB, preallocated=[(0, 256 * MIB)])
    data = mmap.mmap(-1, 256 * MIB)
    data.write(b"x" * 256 * MIB)
    os.utime("s/vm.img", (0, 1000))
    disk = os.open("s/vm.img", os.O_WRONLY | os.O_DIRECT)
    writer = threading.Thread(target=os.write, args=(disk, data))
    writer.start()
    while writer.is_alive() and os.stat("s/vm.img").st_mtime == 1000:
        pass
    busy = run("--refresh", "--by-content", "s", "d", code=1)
    assert "s/vm.img: " in busy.stderr and os.listdir("d") == []

    writer.join()
    os.close(disk)
    assert brief("s", "d") == "new vm.img\n1 copied, 0 current\n"


def test_a_write_through_a_memory_map_is_not_missed():
    write("s/vm.img", "old")
    page = map_page("s/vm.img", os.O_RDWR, READ_WRITE, mmap.MAP_SHARED)
    ctypes.memmove(page, b"one", 3)
    busy = run("--refresh", "--by-content", "s", "d", code=1)
    assert "s/vm.img: " in busy.stderr and os.listdir("d") == []

    ctypes.memmove(page, b"two", 3)  # This leaves the file's times alone.
    libc.munmap(page, 4 * KIB)
    assert brief("s", "d") == "new vm.img\n1 copied, 0 current\n"


def opened(flags):
    def hold(path):
        file = os.open(path, flags)
        return lambda: os.close(file)

    return hold


def mapped(*how):
    def hold(path):
        page = map_page(path, *how)
        return lambda: libc.munmap(page, 4 * KIB)

    return hold


def by_another_name(path):
    os.link(path, "other")
    release = opened(os.O_WRONLY)("other")
    os.remove("other")
    return release


WRITERS = [
    opened(os.O_WRONLY),
    opened(os.O_RDWR),
    opened(os.O_WRONLY | os.O_APPEND),
    mapped(os.O_RDWR, READ_WRITE, mmap.MAP_SHARED),
    by_another_name,
]
READERS = [
    opened(os.O_RDONLY),
    mapped(os.O_RDONLY, mmap.PROT_READ, mmap.MAP_SHARED),
    mapped(os.O_RDONLY, READ_WRITE, mmap.MAP_PRIVATE),
]
OPTIONS = ["--replace", "--replace --policy dig", "--refresh --policy fill", "--refresh", "--refresh --by-content"]


def test_a_file_is_busy_just_if_it_has_a_writer():
    cases = itertools.product(WRITERS + READERS, OPTIONS, [None, "new", "older"])
    for number, (hold, options, earlier) in enumerate(cases):
        s, d = f"{number}/s", f"{number}/d"
        write_all({f"{s}/vm/disk": "new", f"{s}/z": "last"} | ({f"{d}/vm/disk": earlier} if earlier else {}))
        for side in [s, d] if earlier else [s]:
            os.utime(f"{side}/vm/disk", (0, 1000))
        before, is_busy = snapshot(d), hold in WRITERS

        release = hold(f"{s}/vm/disk")
        for dry_run in [["-n"], []]:
            done = run(*dry_run, *options.split(), s, d, code=1 if is_busy else 0)
            assert [line.split(": ")[1] for line in done.stderr.splitlines()] == [f"{s}/vm/disk"] * is_busy, number
        release()

        after = snapshot(d)
        assert after["z"][0] == b"last", number
        assert after.get("vm/disk") == before.get("vm/disk") if is_busy else after["vm/disk"][0] == b"new", number


def test_a_running_machine_does_not_stop_the_run():
    """It has its disk open for writing throughout, so the plan finds the disk busy."""
    write_all({"s/a": "first", "s/z": "last", "d/vm": "yesterday"})
    make("s/vm", 0, [(0, os.urandom(32 * MIB))])
    is_stopped = threading.Event()

    def machine(disk):
        while not is_stopped.is_set():
            os.pwrite(disk.fileno(), b"x", 0)

    with open("s/vm", "r+b") as disk:
        thread = threading.Thread(target=machine, args=(disk,))
        thread.start()
        try:
            done = run("--refresh", "--brief", "--policy", "dig", "s", "d", code=1)
        finally:
            is_stopped.set()
            thread.join()
    assert done.stdout == "new a\nnew z\n2 copied, 0 current\n" and "s/vm: it has changed" in done.stderr
    assert open("d/vm").read() == "yesterday"


def test_a_writer_is_not_held_up_and_does_not_stop_the_run():
    """It opens the file again and again, so some opens meet the run's question."""
    write("s/disk", "bytes")
    is_stopped, waits = threading.Event(), []

    def machine():
        while not is_stopped.is_set():
            start = time.monotonic()
            os.close(os.open("s/disk", os.O_WRONLY))
            waits.append(time.monotonic() - start)

    with ThreadPoolExecutor() as pool:
        writer = pool.submit(machine)
        try:
            runs = [subprocess.run([os.environ["PROGRAM"], "--replace", "s", "d"], capture_output=True) for _ in range(100)]
        finally:
            is_stopped.set()
        writer.result()
    assert all((done.returncode, b"s/disk: " in done.stderr) in [(0, False), (1, True)] for done in runs)
    assert max(waits) < 10  # A lease that's kept would hold it up for 45 s.


run_tests(globals())
