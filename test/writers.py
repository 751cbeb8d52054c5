#!/usr/bin/env -S python3 -B
"""Copies files that other programs have open."""
import ctypes
import mmap
import threading
from common import *

skip_unless_free(512 * MIB)

libc = ctypes.CDLL(None)
libc.mmap.restype = ctypes.c_void_p
libc.mmap.argtypes = [ctypes.c_void_p, ctypes.c_size_t, ctypes.c_int, ctypes.c_int, ctypes.c_int, ctypes.c_long]
libc.munmap.argtypes = [ctypes.c_void_p, ctypes.c_size_t]


def map_page(path, flags, protection, sharing):
    """Leaves no descriptor open, as Python's own mmap would."""
    file = os.open(path, flags)
    address = libc.mmap(None, 4 * KIB, protection, sharing, file, 0)
    os.close(file)
    return address


def test_a_direct_write_that_is_under_way_is_not_missed():
    make("s/vm.img", 256 * MIB, preallocated=[(0, 256 * MIB)])
    data = mmap.mmap(-1, 256 * MIB)
    data.write(b"x" * 256 * MIB)
    os.utime("s/vm.img", (0, 1000))
    disk = os.open("s/vm.img", os.O_WRONLY | os.O_DIRECT)
    writer = threading.Thread(target=os.write, args=(disk, data))
    writer.start()
    while writer.is_alive() and os.stat("s/vm.img").st_mtime == 1000:
        pass
    busy = run("--refresh", "--by-content", "s", "d", code=1)
    assert "s/vm.img: " in busy.stderr and os.listdir("d") == []

    writer.join()
    os.close(disk)
    assert brief("s", "d") == "new vm.img\n1 copied, 0 current\n"


def test_a_write_through_a_memory_map_is_not_missed():
    write("s/vm.img", "old")
    page = map_page("s/vm.img", os.O_RDWR, mmap.PROT_READ | mmap.PROT_WRITE, mmap.MAP_SHARED)
    ctypes.memmove(page, b"one", 3)
    busy = run("--refresh", "--by-content", "s", "d", code=1)
    assert "s/vm.img: " in busy.stderr and os.listdir("d") == []

    ctypes.memmove(page, b"two", 3)  # This leaves the file's times alone.
    libc.munmap(page, 4 * KIB)
    assert brief("s", "d") == "new vm.img\n1 copied, 0 current\n"


run_tests(globals())
