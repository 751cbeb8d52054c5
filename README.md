# holecopy

Copies a tree of huge, mostly empty files on Linux. It maps each file's data, works out whether the
copy will fit at the destination's block size, and then copies only what matters.

Build it with `stet build -o tmp/holecopy`, which needs a C compiler. Keep the folder
`holecopy.foreign` beside the program.

    mkdir -p tmp/lab/live
    truncate -s 500G tmp/lab/base.img
    truncate -s 10M tmp/lab/live/db.img
    echo 'allocated db.img' > tmp/lab/live/.holecopy
    tmp/holecopy tmp/lab tmp/backup

prints something like

    Destination: block size 4.0 KiB, keeps holes
    Room: 10.0 MiB needed, 79.1 GiB free: it fits

       SOURCE    SOURCE       COPY      COPY
     APPARENT  OCCUPIED   APPARENT  OCCUPIED  POLICY  FILE
    500.0 GiB       0 B  500.0 GiB       0 B  keep    base.img
         17 B   4.0 KiB       17 B   4.0 KiB  keep    live/.holecopy
     10.0 MiB       0 B   10.0 MiB  10.0 MiB  fill    live/db.img
    500.0 GiB   4.0 KiB  500.0 GiB  10.0 MiB          (total of 3 files)

In `holecopy SOURCE DEST`, both are folders. DEST gets what's in SOURCE, and is made if it's missing.

Links are copied as links. If one in SOURCE leads, directly or through other links, to a file in DEST
that the run would replace, the run is refused and names that link, since the file may be the only
copy. A link that's excluded doesn't count, nor one that leads to another name of that file.

If someone else makes a folder in DEST after the plan, under a name that SOURCE has, it's left alone
whatever the options, and nothing is copied into it. It's named on standard error, the rest go on,
and the exit code is 1.

| Option | |
|-|-|
| `-n`, `--dry-run` | Report the estimates, and copy nothing |
| `--policy POLICY` | The policy where no `.holecopy` file gives one. It's `keep` by default |
| `--replace` | Replace files that DEST already has. Use it to run again after an interruption |
| `--refresh` | Do as `--replace` does, but pass over whatever is current. Give only one of the two |
| `--by-content` | With `--refresh`, compare bytes in place of times |
| `--brief` | With `--refresh`, list only what's copied, and why |
| `--exclude PATTERN` | Leave out each name that matches. It may be given several times |
| `-b`, `--bytes` | Give sizes exactly |

It exits with 0 if all is well, 1 if something failed during the copy or a file was busy (in a dry
run too), 2 if it refused to start, and 3 if there's no room. If the report can't be written it exits
with 101, and a closed pipe stops it with 141.

## Busy files
Stop a virtual machine before you copy its disk. A source file is *busy* if any program has it open
or mapped for writing when the plan looks at it, even if its copy looks current, or if it's seen to
change. Readers don't count. A busy file is named on standard error and isn't copied. Its earlier copy
stays, and the rest go on. Only a `.holecopy` that's busy during planning stops the run.

**Linux only tells who's writing a file if it's on a local disk, and it's yours or you're root.** For
any other file, as on NFS, or if leases are turned off, only a change in its size or times is seen.
The same goes for a writer that opens the file after the plan has looked at it. A direct write that's
under way, or a write through a memory map, can then be missed with no warning, and only
`--by-content` mends that copy.

The question is asked by taking a lease and dropping it at once, which does nothing to a program that
has the file open. An open for writing in those microseconds waits for them, or with `O_NONBLOCK` is
told to try again.

## Refreshing a copy
    holecopy --refresh --brief lab backup                    # every night
    holecopy -n --refresh --by-content --brief lab backup    # check the backup, and change no file

A link's copy is current if it's a link with the same target. A file's copy is current if it's a plain
file with exactly the source's length and modification time, and has no holes if the file is marked
on either side or its policy is `fill`. No data is read to decide that, so:
- **A change that keeps both the length and the time goes unseen.**
- A disk with coarser times than the source's gets its files copied again on every run.

`--by-content` has neither fault. It compares bytes in place of times, and reads only the places where
either side has data. A hole equals written zeros. A check with `-n` exits with 0 even if copies
differ, so look for `0 to copy`.

A current file gets the source's permissions, ACL, time and, where allowed, owner. If that would alter
a file that has another name, such as last week's hard-linked backup, it's copied anew.

The estimate counts only what will be written. The table lists the files to be copied, and its last
row sums up those that are current. `--brief` replaces the table, and drops a forecast that's a plain
"it fits":

    changed base.img
    holes live/db.img
    new live/web.img
    3 copied, 5 current

The reason is `new` if DEST lacked the name, `holes` if holes alone kept the copy from being current,
and otherwise `changed`. In a dry run, or if there's no room, the last line says `3 to copy`.

## Leaving names out
    holecopy --refresh --brief --exclude '*.vswp' --exclude '*.lck' lab backup

A pattern is matched against each whole name below SOURCE, at any depth. `*` matches any run of
characters, even an empty one or one with a leading dot. Every other character matches only itself,
and case matters. A pattern can't be empty or have a `/`. Quote it, so that the shell leaves it alone.

What matches is excluded, and a folder with all that it holds. It isn't read or copied, takes no room
in the estimate, and is never called busy. Whatever DEST has under that name stays as it was. The
table is followed by a line such as `3 excluded`, in which a folder counts as one, and `--brief` ends
as in `2 copied, 5 current, 3 excluded`.

SOURCE may mark a name that a pattern matches even if it lacks that name, which then isn't counted. So
to restore a backup that left out a marked file, give the same pattern.

An excluded `.holecopy`, which `.*` matches, is counted and isn't copied, but it's still read and
obeyed in full. DEST's own is read as usual, and keeps its marks. **A copy made without its
`.holecopy` carries no policy or marks,** so they won't hold when you restore or copy from it.

An excluded name can still stop a run in three cases:
- An excluded `.holecopy` is refused for the same mistakes as any other.
- A run that would drop DEST's mark on a name is refused, even if that name is excluded.
- Every run needs the name `.holecopy-draft` at the top of DEST. If SOURCE's is excluded and DEST has
  one too, the run is refused, and that one stays.

## Policies
A file named `.holecopy` in a source folder may give one policy, which holds for that folder and
those below it until one has its own. Lines that start with `#` are comments.

| Line | |
|-|-|
| `keep` | Keep holes as found. Preallocated space stays allocated |
| `dig`, `dig 1M` | Also turn each run of at least 64 KiB of zeros, or of that size, into a hole |
| `fill` | Write every byte, so that there are no holes |
| `allocated NAME` | Mark a file in this folder as fully allocated. It's filled in, whatever the policy |

A mark in DEST's own `.holecopy` counts too, so a marked file there is never replaced by a sparse one.
If SOURCE's `.holecopy` would replace that one and lacks the mark, the copy is refused.

## What's proved
A run first makes a *plan*, with a *step* for each file, link and folder. A *problem* in the plan, such
as an unreadable file, stops the run. A file's *map* is the kernel's account of where its data is. Each
copy is built as the *draft*, `.holecopy-draft` at the top of DEST, and is then renamed.

The proofs are about the calls that the program makes and the answers that it gets. They take on trust
that listings and maps are right, that calls do what they say, and that a file doesn't change while
it's read. "Unchanged" only means that a file has the same size, times and identity. "Busy files"
above says when a write can get past that.

Nothing is left out
- A plan with no problems has listed SOURCE and every folder below it that isn't excluded. Each name
  there has a step, made from the entry at that path, unless it's a pipe, a socket or a device, is
  listed as busy, or matches a pattern that you gave. That it has only one step, which files are
  busy, and which names a pattern matches, are only tested.
- Apart from a dry run and `--help`, exit code 0 means that there was such a plan for the two folders
  that you named, that no file was busy, and that every step was carried out: its file or link was
  copied, or found current.

Bytes
- A copy is given the source's length. Under any policy, every nonzero byte that's on the kernel's
  map is written, and every write has the source's bytes from the same place.
- Each file is copied from its own path in SOURCE into a new draft. That draft gets the file's name
  only after it has been written and then synced, and the source has been found unchanged.
- A file only gets a step, to be copied or passed over, if the system was asked and didn't say that
  it's open for writing. That's asked before the plan maps, digs or compares the file. That the answer
  covers direct writes and memory maps, and not readers, is only tested.

Refreshing
- Only `--refresh` passes anything over. A link is passed over only if DEST's has the same target, and
  a file only if its copy is a plain file of the same length, with the same time or, under
  `--by-content`, the same bytes. When its turn comes, the source has to be unchanged, and the copy
  unchanged or found current again.
- A marked file is only called current if its copy's map shows no hole.
- A file that's passed over gets no new copy, and none of its data is written. If its copy has another
  name, by a hard link, its permissions and time aren't altered either.
- Comparing by times reads no data.
- That a refresh does pass over every copy that's current, and gives it the source's permissions and
  time, is only tested. One that copied everything again would meet the proofs.

Excluding
- An excluded name has no step, and nor has anything in an excluded folder.
- Apart from the draft and DEST itself, only a path that has a step is made or replaced in DEST, or
  has its permissions and time renewed. That what's excluded isn't read (unless it's a `.holecopy`),
  warned of or called busy, how it's counted, and that DEST keeps a draft whose name is excluded, are
  only tested.

Marks
- A file that has a line `allocated NAME` in its folder's `.holecopy`, in SOURCE or in DEST, is
  planned as `fill` unless it's busy or excluded, and a `fill` file that's copied is written from end
  to end. That holds even if a pattern matches the `.holecopy`. Which policy an unmarked file gets,
  that excluding a `.holecopy` doesn't change that, that a link doesn't replace a marked file, and that
  DEST's marks outlast a run, are only tested.

Room
- The estimate covers the files' contents at every point in the copy, even while a new file and the
  one that it replaces are both there. A replaced file is only counted as giving back what it occupied.
- If the destination can't keep holes, each file counts at its full length. Otherwise it counts as the
  destination's blocks that its contents touch.
- That the estimate isn't too high is only tested, and so is that what's current takes no room. So are
  finding what DEST has already, the count of inodes, and the allowance for the file system's records.
- The copy starts if, and only if, it isn't a dry run, the plan has no problems, and the estimate is
  within the free bytes and inodes that the probe found for DEST. The probe is only tested.

What's changed
- A rename that can replace a file is only used with `--replace` or `--refresh`, and for a name that
  the plan found taken. Apart from that, no file but the draft is ever created, removed or renamed, and
  the only folder that's removed is an empty one. A file of yours under the draft's name is taken for
  the draft, even in a dry run.
- A file's draft is made for its owner alone, and only gets the source's permissions after its name.

## What's checked at run time
- The source's size, times and identity are compared before and after each file is read.
- Just before a name in DEST is made, replaced or renewed, each folder above it is checked to be the
  one that the plan found or the run made. So is a folder that's about to get its permissions. One
  that's swapped in the instant after a check, or after the run has made it, isn't seen.
- A marked or filled copy is mapped before it's kept, in case the disk made holes in it.
- The runtime only lets the program read SOURCE and change DEST. src/kernel.c, which asks for the
  maps and follows SOURCE's links, runs outside those limits and the proofs. It opens files only to
  read.

## What's only tested
- The kernel's maps, the probe of the destination, that `dig` finds every long run, that holes are
  kept, the report and permissions.
- That an ordinary tree gets a plan with no problems, and that its copy succeeds. Random real trees
  are copied and refreshed, and compared with a model, which also checks that the source and a
  hard-linked backup are untouched.
- Every pattern and name of up to four characters, out of five chosen ones, is compared with a plain
  matcher. Random real trees are copied and restored with random patterns, and compared with the model.
- That no file is replaced if a link in SOURCE leads to it. Random real trees of links are compared
  with the system's own lookup. Links are followed as the plan is finished, so a later one isn't seen.
- That a run tells its own folders from someone else's. Real ones are swapped in the middle of a run.
- That `--by-content` reads only where there's data. What a user other than root may give a current
  file is only simulated.
- The allowance for the file system's records is a guess, tried on ext4 with scattered data,
  preallocated space, full folders and ACLs. Badly fragmented free space takes more, and so does
  scattered data on ext2 or ext3. The files that don't fit then fail, with exit code 1.
- That the forecast says so when a copy fits only if the files that it replaces give their room back.
  One that a snapshot, a clone or an open program holds doesn't, and the program can't see that.
- Kills, power cuts, failing disks and two runs at once, mostly in simulation. That includes that the
  new names are on the disk by the time that the program exits with 0.
- The real file systems tried are ext4 and tmpfs. A destination that has no holes, counts no inodes
  or ignores case is only simulated, and so is a source whose writers can't be seen.
