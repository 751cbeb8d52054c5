# Reviews

## 2027-01-07, at 00174df

### Bug: a link in SOURCE destroys the file in DEST that it points to
Someone has moved a big disk to the other drive and left a link behind, and now copies the rest:

    mkdir s d
    echo precious > d/disk.img
    ln -s ../d/disk.img s/disk.img
    cat s/disk.img                    # precious
    holecopy --refresh --brief s d

**The right answer:** the bytes survive, and the user is told, as by a refusal with exit code 2. They
are the only copy, and they're what SOURCE's `disk.img` reads as. Rule 6 says "My source is never
changed", and asking to replace old copies isn't asking to lose the original. `cp -a s/. d/` refuses,
with "are the same file".

**What it did:** it printed `changed disk.img` and `1 copied, 0 current`, gave no warning, and exited
with 0. `d/disk.img` is now a link to itself, and the data is gone: reading either name fails with
"Too many levels of symbolic links". `--replace`, `--by-content` and an absolute link do the same,
and a dry run gives no warning.

### For the owner to decide
These follow the rules in NOTES.md or README.md, but could hurt a user. I saw each of them.

1. **A running machine's copy can be torn, and then stay "current".** A program kept a 256 MiB file
   mapped in memory, and wrote one counter at both of its ends, which left the file's times alone.
   `--refresh --by-content` exited with 0, and the copy's two counters were 487486 and 771425. Rule 7
   makes no exception for this. After the writer had stopped, `--refresh` said `1 current`, though
   the bytes differed. Only `--by-content` finds a change that keeps the length and the time.
2. **A backup that leaves out a marked file can't be restored as it is.** Let `s/vm/.holecopy` say
   `allocated vm.vswp`. `holecopy --exclude '*.vswp' s d` exits with 0. But `holecopy d r` is refused,
   with or without the pattern: "vm.vswp is marked, but isn't a file in this folder". The user has to
   edit the backup's `.holecopy`, or exclude it. The same refusal stops the nightly run whenever the
   machine is off and its swap file is gone.
3. **`--exclude '.*'` turns off every policy, with no warning.** A 10 MiB sparse file in a folder that
   says `fill` got a copy that occupies 0 B. It also hides a bad mark: `allocated db.img # main` is
   refused without the pattern, and with it `db.img` is copied as all hole, with exit code 0.
4. **An excluded name can stop the run.** If DEST marks `v.vswp` and SOURCE's `.holecopy` doesn't,
   `--exclude '*.vswp'` is refused until the backup's `.holecopy` is edited.
5. **A folder that vanishes during planning can stop the whole run,** where a file is only busy. With
   a lock folder that was made and removed every few milliseconds, 5 of 500 refreshes exited with 2
   and copied nothing. With that folder excluded, all 500 succeeded.
6. **Even a dry run removes a file of the user's that's named `.holecopy-draft`** at the top of DEST,
   and says nothing. `--exclude '.*'` doesn't save it if SOURCE lacks that name.

Two slow cases, which I don't count as bugs, since a lab of virtual disks is unlikely to meet them:
- Time grows very steeply once a path passes 4,096 bytes. A chain of folders named `dd` took 1.6 s at
  1,300 deep and 33 s at 1,400, and hadn't finished after 150 s at 1,500. With names of 40 bytes,
  200 deep took 12 s, and 400 deep hadn't finished after 100 s.
- A first copy of 20,000 small files took 16 s, where `cp -a` and `sync` took 1 s.

### What else was tried, and held
- 750 refreshes of random trees, between ext4 and tmpfs, with holes, preallocated space, unsynced
  writes, every policy, marks, patterns and a hard-linked backup. I compared bytes, modes, times,
  the estimate, and what DEST had under excluded names.
- Every byte in a name, the longest names and link targets, patterns that look like options or shell
  globs, times from 1901 on, a default ACL in DEST, and operands that overlap or go through links.
- A file of 16 TiB, one of 200,000 extents, and 8 GiB of preallocated space.
- A source that's cut short, replaced or leased during a run; two runs at once; a kill and a rerun;
  `nohup`; a full or closed output; and low limits on file size and open files.

Not tried: a user other than root, a disk that really fills up, and one that has no holes or ignores
case. So the limits under "Room" in NOTES.md weren't tried, beyond seeing the forecast warn that it
counts on the room of replaced files.
