"""Helpers for the scripts that run the built program, $PROGRAM, in an empty folder."""
import errno
import os
import re
import resource
import stat
import struct
import subprocess
import sys

KIB, MIB, GIB, TIB = 1 << 10, 1 << 20, 1 << 30, 1 << 40


def run(*arguments, code=0):
    done = subprocess.run([os.environ["PROGRAM"], *arguments], capture_output=True, text=True)
    assert done.returncode == code, (arguments, done.returncode, done.stdout, done.stderr)
    return done


def needed_room(*arguments):
    """Runs the program, and returns the bytes that its forecast says the copy needs."""
    return int(re.search(r"^Room: (\d+) needed", run("--bytes", *arguments).stdout, re.MULTILINE)[1])


def seconds_to_plan(*arguments):
    """The time that the program itself computes for, which other work on the machine hardly changes."""
    before = resource.getrusage(resource.RUSAGE_CHILDREN).ru_utime
    run("--dry-run", *arguments)
    return resource.getrusage(resource.RUSAGE_CHILDREN).ru_utime - before


def make(path, length, pieces=(), preallocated=()):
    """Makes a file that's all hole, apart from the (offset, bytes) pieces and the preallocated
    (offset, size) ranges."""
    os.makedirs(os.path.dirname(path) or ".", exist_ok=True)
    with open(path, "wb") as file:
        file.truncate(length)
        for offset, size in preallocated:
            os.posix_fallocate(file.fileno(), offset, size)
        for offset, data in pieces:
            os.pwrite(file.fileno(), data, offset)
        os.fsync(file.fileno())


def write(path, text):
    make(path, 0, [(0, text.encode())])


def occupied(path):
    return os.lstat(path).st_blocks * 512


def data_ranges(path):
    ranges, end = [], 0
    with open(path, "rb") as file:
        while True:
            try:
                start = os.lseek(file.fileno(), end, os.SEEK_DATA)
            except OSError as error:
                assert error.errno == errno.ENXIO
                return ranges
            end = os.lseek(file.fileno(), start, os.SEEK_HOLE)
            ranges.append((start, end))


def expect_same_bytes(first, second):
    """Compares every place where either file has data. The rest is zeros in both."""
    assert os.path.getsize(first) == os.path.getsize(second), second
    with open(first, "rb") as a, open(second, "rb") as b:
        for start, end in data_ranges(first) + data_ranges(second):
            for at in range(start, end, MIB):
                size = min(MIB, end - at)
                assert os.pread(a.fileno(), size, at) == os.pread(b.fileno(), size, at), (second, at)


def brief(*arguments, code=0):
    """Refreshes, and checks that each file that's reported as copied has its source's bytes."""
    report = run("--refresh", "--brief", *arguments, code=code).stdout
    if "-n" not in arguments:
        for line in report.splitlines()[:-1]:
            path = line.split(" ", 1)[1]
            expect_same_bytes(f"{arguments[-2]}/{path}", f"{arguments[-1]}/{path}")
    return report


def write_all(files):
    for path, text in files.items():
        write(path, text)


def share(path, users):
    """Gives the file or folder an ACL that lets these users read it."""
    owner, user, group, mask, others = 1, 2, 4, 16, 32
    entries = [(owner, 7, -1), *((user, 5, id) for id in users), (group, 0, -1), (mask, 5, -1), (others, 0, -1)]
    acl = struct.pack("<I", 2) + b"".join(struct.pack("<HHi", *entry) for entry in entries)
    try:
        os.setxattr(path, "system.posix_acl_access", acl)
    except OSError as error:
        assert error.errno == errno.EOPNOTSUPP  # Then the tree is tested without ACLs.


def snapshot(top):
    """Gives each path below `top` its contents, which are none for a folder, and its identity."""
    found = {}
    for folder, folders, files in os.walk(top):
        for path in (f"{folder}/{name}" for name in folders + files):
            status = os.lstat(path)
            if stat.S_ISDIR(status.st_mode):
                contents = None
            elif stat.S_ISLNK(status.st_mode):
                contents = os.readlink(path)
            else:
                with open(path, "rb") as file:
                    contents = file.read()
            found[os.path.relpath(path, top)] = contents, (status.st_ino, status.st_ctime_ns)
    return found


def refusal(*arguments):
    """Returns what a run that's refused says, and checks that it leaves DEST's files as they were."""
    before = snapshot(arguments[-1])
    done = run(*arguments, code=2)
    assert done.stdout == "" and snapshot(arguments[-1]) == before, arguments
    return done.stderr


def skip_unless_holes_work():
    make("probe", MIB, [(64 * KIB, b"x")])
    works = data_ranges("probe") == [(64 * KIB, 68 * KIB)]
    os.remove("probe")
    if not works:
        skip("this needs a file system with holes and 4 KiB blocks")


def skip_unless_free(size):
    disk = os.statvfs(".")
    if disk.f_bavail * disk.f_frsize < size:
        skip(f"this needs {size // MIB} MiB of free space")


def skip(reason):
    with open(os.environ["SKIP_FILE"], "w") as file:
        file.write(reason)
    sys.exit(0)


def run_tests(names):
    """Runs each function whose name starts with test_, in a folder of its own."""
    top = os.getcwd()
    for name, test in list(names.items()):
        if name.startswith("test_"):
            os.mkdir(name)
            os.chdir(name)
            test()
            os.chdir(top)
            subprocess.run(["chmod", "-R", "u+rwx", name], check=True)
            subprocess.run(["rm", "-r", name], check=True)
