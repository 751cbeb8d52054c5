# holecopy

holecopy copies and backs up folders of huge, mostly empty files, such as virtual disks, on Linux.
Those files are mostly *holes*, which read as zeros and take no space. holecopy finds each file's
data, tells you whether the copy will fit, and then copies only the data, so the holes stay holes.

## Making a copy
Run these commands at the top of this project. The first one builds the program, and needs a C
compiler. If you move the program, keep the folder `holecopy.foreign` beside it.

    stet build -o tmp/holecopy
    mkdir -p tmp/lab/live
    truncate -s 500G tmp/lab/base.img
    truncate -s 10M tmp/lab/live/db.img
    echo 'allocated db.img' > tmp/lab/live/.holecopy
    tmp/holecopy tmp/lab tmp/backup

The last command prints this report, though some sizes depend on your disk. The 500 GiB disk takes no
room, and `db.img` is filled in because the `.holecopy` file asks for that.

    Destination: block size 4.0 KiB, keeps holes
    Room: 10.0 MiB needed, 79.1 GiB free: it fits

       SOURCE    SOURCE       COPY      COPY
     APPARENT  OCCUPIED   APPARENT  OCCUPIED  POLICY  FILE
    500.0 GiB       0 B  500.0 GiB       0 B  keep    base.img
         17 B   4.0 KiB       17 B   4.0 KiB  keep    live/.holecopy
     10.0 MiB       0 B   10.0 MiB  10.0 MiB  fill    live/db.img
    500.0 GiB   4.0 KiB  500.0 GiB  10.0 MiB          (total of 3 files)

In `holecopy [OPTIONS] SOURCE DEST`, both are folders. DEST gets what's in SOURCE, and is made if it's
missing. Links are copied as links. Stop a virtual machine before you copy its disk.

| Option | What it does |
|-|-|
| `-n`, `--dry-run` | Reports the estimates, and copies nothing. |
| `--policy POLICY` | Sets the policy where no `.holecopy` file gives one. It's `keep` by default. |
| `--replace` | Replaces files that DEST already has. Use it to run again after an interruption. |
| `--refresh` | Does as `--replace` does, but passes over whatever is current. Give only one of the two. |
| `--by-content` | With `--refresh`, compares bytes in place of times. |
| `--brief` | With `--refresh`, lists only what's copied, and why. |
| `--exclude PATTERN` | Leaves out each name that matches. It may be given several times. |
| `-b`, `--bytes` | Gives sizes exactly. |

The program exits with 0 if all is well, 1 if something failed during the copy or a file was busy (in
a dry run too), 2 if it refused to start, and 3 if there's no room. If the report can't be written it
exits with 101, and a closed pipe stops it with 141.

## Refreshing a copy
To bring a backup up to date, as you might every night, use `--refresh`. It copies only what isn't
*current*.

    echo boot >> tmp/lab/base.img
    truncate -s 20G tmp/lab/live/web.img
    tmp/holecopy --refresh --brief tmp/lab tmp/backup

That prints:

    changed base.img
    new live/web.img
    2 copied, 2 current

The reason is `new` if DEST lacked the name, `holes` if holes alone kept the copy from being current,
and otherwise `changed`. In a dry run, or if there's no room, the last line says `2 to copy`. This
list replaces the table, and the forecast is dropped if it's a plain "it fits". Without `--brief`, the
table lists the files to be copied, and its last row sums up those that are current. The estimate
counts only what will be written.

A link's copy is current if it's a link with the same target. A file's copy is current if it's a plain
file with exactly the source's length and modification time, and has no holes if the file is marked
on either side or its policy is `fill`. No data is read to decide that, so **a change that keeps both
the length and the time goes unseen.** And a disk with coarser times than the source's gets its files
copied again on every run.

`--by-content` has neither fault. It compares bytes in place of times, and reads only the places where
either side has data. A hole equals written zeros. The next command checks a backup and changes no
file. It exits with 0 even if copies differ, so look for `0 to copy`.

    tmp/holecopy -n --refresh --by-content --brief tmp/lab tmp/backup

A current file gets the source's permissions, ACL, time and, where allowed, owner. If that would alter
a file that has another name, such as last week's hard-linked backup, it's copied anew.

## Policies and marks
A file named `.holecopy` in a source folder may give one *policy*, which holds for that folder and
those below it until one has its own. It may also *mark* files. Lines that start with `#` are comments.

| Line | What it does |
|-|-|
| `keep` | Keeps holes as found. Preallocated space stays allocated. |
| `dig`, `dig 1M` | Also turns each run of at least 64 KiB of zeros, or of that size, into a hole. |
| `fill` | Writes every byte, so that there are no holes. |
| `allocated NAME` | Marks a file in this folder as fully allocated. It's filled in, whatever the policy. |

A `.holecopy` is copied like any other file, so a copy carries its marks with it. A mark in DEST's own
`.holecopy` counts too, so a marked file there is never replaced by a sparse one. If SOURCE's
`.holecopy` would replace that one and lacks the mark, the copy is refused, even if the marked name is
excluded. To unmark a file, take the line out on both sides.

## Leaving names out
This command leaves out swap files and locks:

    tmp/holecopy --refresh --brief --exclude '*.vswp' --exclude '*.lck' tmp/lab tmp/backup

A pattern is matched against each whole name below SOURCE, at any depth. `*` matches any run of
characters, even an empty one or one with a leading dot. Every other character matches only itself,
and case matters. A pattern can't be empty or have a `/`. Quote it, so that the shell leaves it alone.

What matches is excluded, and a folder with all that it holds. It isn't read or copied, takes no room
in the estimate, and is never called busy. Whatever DEST has under that name stays as it was. The
table is followed by a line such as `3 excluded`, in which a folder counts as one, and `--brief` ends
as in `2 copied, 5 current, 3 excluded`.

SOURCE may mark a name that a pattern matches even if it lacks that name, which then isn't counted. So
to restore a backup that left out a marked file, give the same pattern.

An excluded `.holecopy`, which `.*` matches, is counted and isn't copied. But it's still read and
obeyed in full, and is refused for the same mistakes as any other. DEST's own is read as usual, and
keeps its marks. **A copy made without its `.holecopy` carries no policy or marks,** so they won't
hold when you restore or copy from it.

## Busy files
A source file is *busy* if any program has it open or mapped for writing when the run first looks at
it, even if its copy looks current, or if it's seen to change. Readers don't count. A busy file is
named on standard error and isn't copied. Its earlier copy stays, and the rest go on. Only a
`.holecopy` that's busy before the copy starts stops the run, even if it's excluded.

**Linux only tells who's writing a file if it's on a local disk, and it's yours or you're root.** For
any other file, as on NFS, or if leases are turned off, only a change in its size or times is seen.
The same goes for a writer that opens the file after the run has looked at it. A direct write that's
under way, or a write through a memory map, can then be missed with no warning, and only
`--by-content` mends that copy.

The program asks by taking a lease and dropping it at once, which does nothing to a program that has
the file open. An open for writing in those microseconds waits for them, or with `O_NONBLOCK` is told
to try again.

## How a run protects your files
A run first makes a *plan*, with a *step* for each file, link and folder. A *problem* in the plan, such
as an unreadable file, stops the run before anything is copied.

Each copy is built as the *draft*, `.holecopy-draft` at the top of DEST, and gets its real name only
when it's whole. Every run needs the draft's name. So a SOURCE that has it at its top is refused,
unless it's excluded and DEST has none. If it's excluded and DEST has one, that one stays.

If a link in SOURCE leads, directly or through other links, to a file in DEST that the run would
replace, the run is refused and names that link, since the file may be the only copy. A link that's
excluded doesn't count, nor one that leads to another name of that file.

If someone else makes a folder in DEST after the plan, under a name that SOURCE has, it's left alone
whatever the options, and nothing is copied into it. It's named on standard error, the rest go on,
and the exit code is 1.

## Limits
- A folder that vanishes during planning can stop the run. Excluding it avoids that.
- A DEST that exists keeps its own permissions, so a private SOURCE may not be private there. An old
  file that only DEST has can be reached through its folder's new permissions.
- A mark that's added after the plan only counts from the next run.
- A file that has become a folder stops every refresh, until its old copy is removed or the name is
  excluded.
- Even a dry run removes `.holecopy-draft` at the top of DEST, whoever made it or links to it.
- A link in DEST that SOURCE's link only passes through may be replaced, and can then become a loop.
- Hard links become separate files. Many small files, and very deep folders, are slow.
- The estimate counts on the room of the files that are replaced, and the forecast says so if the copy
  depends on it. A snapshot, a clone or an open program can keep that room, unseen.
- The estimate only guesses what the file system's own records take. Badly fragmented free space takes
  more, and so does scattered data on ext2 or ext3. If room runs short for this reason or the last, the
  files that don't fit fail and keep their old contents, and the exit code is 1.

## What's proved
The compiler proves the statements in this section for every input. They're about the calls that the
program makes and the answers that it gets. They take on trust that calls do what they say, that a
file doesn't change while it's read, and that listings and maps are right. A file's *map* is the
kernel's account of where its data is. "Unchanged" only means that a file has the same size, times and
identity, and "Busy files" above says when a write can get past that.

**Nothing is left out.**
- A plan with no problems has listed SOURCE and every folder below it that isn't excluded. Each name
  there has a step, made from the entry at that path, unless it's a pipe, a socket or a device, is
  listed as busy, or matches a pattern that you gave.
- Apart from a dry run and `--help`, exit code 0 means that there was such a plan for the two folders
  that you named, that no file was busy, and that every step was carried out: its file or link was
  copied, or found current.

**A copy has the source's bytes.**
- A copy is given the source's length. Under any policy, every nonzero byte that's on the kernel's
  map is written, and every write has the source's bytes from the same place.
- Each file is copied from its own path in SOURCE into a new draft. That draft gets the file's name
  only after it has been written and then synced, and the source has been found unchanged.
- A file only gets a step, to be copied or passed over, if the system was asked and didn't say that
  it's open for writing. That's asked before the plan maps, digs or compares the file.

**Only what's current is passed over.**
- Only `--refresh` passes anything over. A link is passed over only if DEST's has the same target, and
  a file only if its copy is a plain file of the same length, with the same time or, under
  `--by-content`, the same bytes. When a file's turn comes, the source has to be unchanged, and the
  copy unchanged or found current again.
- A file that's passed over gets no new copy, and none of its data is written. If its copy has another
  name, by a hard link, its permissions and time aren't altered either.
- Comparing by times reads no data.

**A marked file is filled in.**
- A file that has a line `allocated NAME` in its folder's `.holecopy`, in SOURCE or in DEST, is
  planned as `fill` unless it's busy or excluded. That holds even if a pattern matches the `.holecopy`.
- A `fill` file that's copied is written from end to end, and a marked file is only called current if
  its copy's map shows no hole.

**The estimate covers the files' contents.**
- It covers them at every point in the copy, even while a new file and the one that it replaces are
  both there. A replaced file is only counted as giving back what it occupied.
- If the destination can't keep holes, each file counts at its full length. Otherwise it counts as the
  destination's blocks that its contents touch.
- The copy starts if, and only if, it isn't a dry run, the plan has no problems, and the estimate is
  within the free bytes and inodes that were found for DEST.

**Nothing else in DEST is changed.**
- An excluded name has no step, and nor has anything in an excluded folder. Apart from the draft and
  DEST itself, only a path that has a step is made or replaced, or has its permissions and time renewed.
- A rename that can replace a file is only used with `--replace` or `--refresh`, and for a name that
  the plan found taken. Apart from that, no file but the draft is ever created, removed or renamed, and
  the only folder that's removed is an empty one.
- A file's draft is made for its owner alone, and only gets the source's permissions after its name.

## What's checked at run time
- The source's size, times and identity are compared before and after each file is read.
- Just before a name in DEST is made, replaced or renewed, each folder above it is checked to be the
  one that the plan found or the run made. So is a folder that's about to get its permissions. One
  that's swapped in the instant after a check, or after the run has made it, isn't seen.
- A marked or filled copy is mapped before it's kept, in case the disk made holes in it.
- The runtime only lets the program read SOURCE and change DEST. src/kernel.c, which asks for the
  maps and follows SOURCE's links, runs outside those limits and the proofs. It opens files only to
  read.

## What's only tested
`stet prove --thorough` checks the proofs, and `stet test --thorough --scripts` runs the tests. Nothing
in this section is proved.

- **Copying.** Tests check that an ordinary tree gets a plan with no problems and one step for each
  name, and that its copy succeeds. They also cover the kernel's maps, that holes are kept, that `dig`
  finds every long run, the report and permissions. Random real trees are copied and refreshed, and
  compared with a model, which also checks that the source and a hard-linked backup are untouched.
- **Refreshing.** Tests check that a refresh does pass over every copy that's current, and gives it
  the source's permissions and time. One that copied everything again would meet the proofs. They also
  check that `--by-content` reads only where there's data.
- **Policies and marks.** Tests check which policy an unmarked file gets, that excluding a `.holecopy`
  doesn't change that, that a link doesn't replace a marked file, and that DEST's marks outlast a run.
- **Excluding.** Every pattern and name of up to four characters, out of five chosen ones, is compared
  with a plain matcher, and random real trees are copied and restored with random patterns. Tests check
  that what's excluded isn't read (unless it's a `.holecopy`), warned of or called busy, how it's
  counted, and that DEST keeps a draft whose name is excluded.
- **Busy files.** Tests check which files are busy, and that the system's answer covers direct writes
  and memory maps, and not readers.
- **Room.** Tests check that the estimate isn't too high, that what's current takes no room, and that
  the forecast says when it counts on the room of replaced files. They also cover the probe that finds
  DEST's block size, holes and free room, finding what DEST has already, and the count of inodes. The
  allowance for the file system's records is tried on ext4, with scattered data, preallocated space,
  full folders and ACLs.
- **Links.** Tests check that no file is replaced if a link in SOURCE leads to it. Random real trees of
  links are compared with the system's own lookup.
- **Other people's folders.** Tests check that a run tells its own folders from someone else's. Real
  ones are swapped in the middle of a run.
- **Failures.** Kills, power cuts, failing disks and two runs at once are tested, mostly in simulation.
  That includes that the new names are on the disk by the time that the program exits with 0.

The real file systems tried are ext4 and tmpfs. A destination that has no holes, counts no inodes or
ignores case is only simulated. So are a source whose writers can't be seen, and what a user other than
root may give a current file.
