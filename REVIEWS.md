# Reviews

## 2027-01-07, at 00174df

### Bug: a link in SOURCE destroys the file in DEST that it points to
Someone has moved a big disk to the other drive and left a link behind, and now copies the rest:

    mkdir s d
    echo precious > d/disk.img
    ln -s ../d/disk.img s/disk.img
    cat s/disk.img                    # precious
    holecopy --refresh --brief s d

**The right answer:** the bytes survive, and the user is told, as by a refusal with exit code 2. They
are the only copy, and they're what SOURCE's `disk.img` reads as. Rule 6 says "My source is never
changed", and asking to replace old copies isn't asking to lose the original. `cp -a s/. d/` refuses,
with "are the same file".

**What it did:** it printed `changed disk.img` and `1 copied, 0 current`, gave no warning, and exited
with 0. `d/disk.img` is now a link to itself, and the data is gone: reading either name fails with
"Too many levels of symbolic links". `--replace`, `--by-content` and an absolute link do the same,
and a dry run gives no warning.

### For the owner to decide
These follow the rules in NOTES.md or README.md, but could hurt a user. I saw each of them.

1. **A running machine's copy can be torn, and then stay "current".** A program kept a 256 MiB file
   mapped in memory, and wrote one counter at both of its ends, which left the file's times alone.
   `--refresh --by-content` exited with 0, and the copy's two counters were 487486 and 771425. Rule 7
   makes no exception for this. After the writer had stopped, `--refresh` said `1 current`, though
   the bytes differed. Only `--by-content` finds a change that keeps the length and the time.
2. **A backup that leaves out a marked file can't be restored as it is.** Let `s/vm/.holecopy` say
   `allocated vm.vswp`. `holecopy --exclude '*.vswp' s d` exits with 0. But `holecopy d r` is refused,
   with or without the pattern: "vm.vswp is marked, but isn't a file in this folder". The user has to
   edit the backup's `.holecopy`, or exclude it. The same refusal stops the nightly run whenever the
   machine is off and its swap file is gone.
3. **`--exclude '.*'` turns off every policy, with no warning.** A 10 MiB sparse file in a folder that
   says `fill` got a copy that occupies 0 B. It also hides a bad mark: `allocated db.img # main` is
   refused without the pattern, and with it `db.img` is copied as all hole, with exit code 0.
4. **An excluded name can stop the run.** If DEST marks `v.vswp` and SOURCE's `.holecopy` doesn't,
   `--exclude '*.vswp'` is refused until the backup's `.holecopy` is edited.
5. **A folder that vanishes during planning can stop the whole run,** where a file is only busy. With
   a lock folder that was made and removed every few milliseconds, 5 of 500 refreshes exited with 2
   and copied nothing. With that folder excluded, all 500 succeeded.
6. **Even a dry run removes a file of the user's that's named `.holecopy-draft`** at the top of DEST,
   and says nothing. `--exclude '.*'` doesn't save it if SOURCE lacks that name.

Two slow cases, which I don't count as bugs, since a lab of virtual disks is unlikely to meet them:
- Time grows very steeply once a path passes 4,096 bytes. A chain of folders named `dd` took 1.6 s at
  1,300 deep and 33 s at 1,400, and hadn't finished after 150 s at 1,500. With names of 40 bytes,
  200 deep took 12 s, and 400 deep hadn't finished after 100 s.
- A first copy of 20,000 small files took 16 s, where `cp -a` and `sync` took 1 s.

### What else was tried, and held
- 750 refreshes of random trees, between ext4 and tmpfs, with holes, preallocated space, unsynced
  writes, every policy, marks, patterns and a hard-linked backup. I compared bytes, modes, times,
  the estimate, and what DEST had under excluded names.
- Every byte in a name, the longest names and link targets, patterns that look like options or shell
  globs, times from 1901 on, a default ACL in DEST, and operands that overlap or go through links.
- A file of 16 TiB, one of 200,000 extents, and 8 GiB of preallocated space.
- A source that's cut short, replaced or leased during a run; two runs at once; a kill and a rerun;
  `nohup`; a full or closed output; and low limits on file size and open files.

Not tried: a user other than root, a disk that really fills up, and one that has no holes or ignores
case. So the limits under "Room" in NOTES.md weren't tried, beyond seeing the forecast warn that it
counts on the room of replaced files.

## 2027-01-07, at eea2d90
A second look at the same code. The link bug above is still there.

### Bug 1: a write that's still under way is left out of the copy, with exit code 0
A program has begun its last write to a disk file, with `O_DIRECT`, as virtual machines often do. The
run looks at the file before that write has finished. Here `s` is on ext4 and `d` is on tmpfs:

    mkdir s
    fallocate -l 256M s/vm.img; sync
    before=$(stat -c %y s/vm.img)
    dd if=/dev/urandom of=s/vm.img bs=256M count=1 iflag=fullblock oflag=direct conv=notrunc &
    while [ "$(stat -c %y s/vm.img)" = "$before" ]; do :; done    # until the write has begun
    holecopy --refresh --by-content --brief s d
    wait
    cmp s/vm.img d/vm.img
    holecopy --refresh --brief s d

**The right answer:** the copy has the source's bytes, or the file is named as busy and the exit code
is 1. Rule 7 says that when such a run exits with 0, "every copy has exactly its source's length and
bytes". At the least, a refresh after the writer has stopped should mend the copy.

**What it did,** in 5 tries of 5: it printed `new vm.img`, gave no warning, and exited with 0. The copy
was all zeros. The later refresh said `0 copied, 1 current`, so the nightly run never mends it. Only
`--by-content` finds it.

- The write needn't be big. One asynchronous write of 4 KiB into a sparse file was missed in 10 tries
  of 10, while another file kept the disk busy and held it up for a third of a second.
- It happens under `fill` too, and to a 1 GiB write over existing data.
- With both folders on one disk, the commands above gave a good copy. But the copy was wrong in 5 tries
  of 5 when the write began just after the run did, with 1,500 other files ahead of it in the plan.
- Buffered writes were never missed.

README.md's proofs assume that a file doesn't change while it's read, but it only warns of memory maps.
This write is an ordinary call, and does change the file's time. If the writer writes again before the
file has been copied, that change should be seen, so the danger is a machine that's going idle or
shutting down.

### Bug 2: a folder that someone makes in DEST during the run is given away and opened up
As root, with neither `--replace` nor `--refresh`:

    mkdir -p s/vm d; truncate -s 2G s/big.img; echo a > s/vm/a; chown -R 1001 s/vm
    holecopy --policy fill s d > log &
    until [ -s log ]; do sleep 0.01; done                         # until the plan is made
    mkdir -m 700 d/vm; echo secret > d/vm/mine; chown -R 1002 d/vm
    wait

**The right answer:** `d/vm` keeps its owner, 1002, and its mode, 700. NOTES.md says that "a name that's
taken after the plan is made" is left alone, and a folder that was made just before the run does keep
both.

**What it did:** it exited with 0 and no warning. `d/vm` now belongs to 1001, with mode 755. So anyone
can read `d/vm/mine`, 1001 can remove it, and 1002 can no longer add to the folder.

### For the owner to decide
I saw each of these. None plainly breaks a written rule.

1. **An old private file in the backup can become readable by all.** Back up `s/vm`, with mode 700 and
   a file `key` of mode 644. Later that folder is removed, and another user makes a `vm` of mode 755.
   The next refresh gives `d/vm` the new owner and mode, with the old `key` still in it.
2. **A private SOURCE isn't private in a DEST that already exists.** With `s` at 700 and `d` made by a
   plain `mkdir`, anyone can read the copy of a 644 file. Nor does a refresh pass it on if SOURCE's
   own folder is later closed, or loses an ACL. There's no warning.
3. **A mark that's added during a run is ignored by that run.** I marked a fully allocated file on both
   sides after the plan was made. It was replaced by a copy that was all hole, with exit code 0.
4. **One file that has become a folder stops every refresh,** with exit code 2, until someone removes
   the old copy by hand or excludes the name. Nothing else is backed up meanwhile.

### What else was tried, and held
- Changes between the plan and the copy: a folder of DEST swapped for a link, either side of a file
  swapped for a pipe, a source renamed over, the draft removed, and DEST renamed. Each exited with 1.
- A file of 1.1 million extents, which took 38 s and 143 MB. 300,000 files, copied to tmpfs in 59 s and
  292 MB, and checked with 300 patterns in 13 s. Five files of 2 EiB, under every policy.
- Times at both ends of the 64-bit range, odd sizes for `dig`, a pipe named `.holecopy`, an immutable
  copy, ACLs that are taken away, copies merged by hard links, Ctrl-C while digging and while copying,
  and the program replacing its own files.
- Root without the capabilities that override permissions, which is near to an ordinary user:
  unreadable names, other people's files, read-only folders, and parents that can't be listed. A copy
  whose group can't be kept may stay private, with a warning. A read-only folder that `cp -a` left in
  DEST fails the first refresh, and not the second.

Still not tried: a real second user, a disk that really fills up, and one that has no holes or ignores
case.
