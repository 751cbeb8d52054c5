# holecopy

Copies a tree of huge, mostly empty files on Linux. It maps each file's data, works out whether the
copy will fit at the destination's block size, and then copies only what matters.

Build it with `stet build -o tmp/holecopy`, which needs a C compiler. Keep the folder
`holecopy.foreign` beside the program.

    mkdir -p tmp/lab/live
    truncate -s 500G tmp/lab/base.img
    truncate -s 10M tmp/lab/live/db.img
    echo 'allocated db.img' > tmp/lab/live/.holecopy
    tmp/holecopy tmp/lab tmp/backup

prints something like

    Destination: block size 4.0 KiB, keeps holes
    Room: 10.0 MiB needed, 79.1 GiB free: it fits

       SOURCE    SOURCE       COPY      COPY
     APPARENT  OCCUPIED   APPARENT  OCCUPIED  POLICY  FILE
    500.0 GiB       0 B  500.0 GiB       0 B  keep    base.img
         17 B   4.0 KiB       17 B   4.0 KiB  keep    live/.holecopy
     10.0 MiB       0 B   10.0 MiB  10.0 MiB  fill    live/db.img
    500.0 GiB   4.0 KiB  500.0 GiB  10.0 MiB          (total of 3 files)

In `holecopy SOURCE DEST`, both are folders. DEST gets what's in SOURCE, and is made if it's missing.
Stop a virtual machine before you copy its disk: a file that's seen to change isn't copied.

| Option | |
|-|-|
| `-n`, `--dry-run` | Report the estimates, and copy nothing |
| `--policy POLICY` | The policy where no `.holecopy` file gives one. It's `keep` by default |
| `--replace` | Replace files that DEST already has. Use it to run again after an interruption |
| `-b`, `--bytes` | Give sizes exactly |

It exits with 0 if all is well, 1 if something failed during the copy, 2 if it refused to start, and
3 if there's no room.

## Policies
A file named `.holecopy` in a source folder may give one policy, which holds for that folder and
those below it until one has its own. Lines that start with `#` are comments.

| Line | |
|-|-|
| `keep` | Keep holes as found. Preallocated space stays allocated |
| `dig`, `dig 1M` | Also turn each run of at least 64 KiB of zeros, or of that size, into a hole |
| `fill` | Write every byte, so that there are no holes |
| `allocated NAME` | Mark a file in this folder as fully allocated. It's filled in, whatever the policy |

A mark in DEST's own `.holecopy` counts too, so a marked file there is never replaced by a sparse one.

## What's proved
These are proved of the functions that decide them. That the walk hands each file to those functions
is only tested.
- A copy is given the source's length. Under any policy, every nonzero byte that's on the kernel's
  map is written, and every write has the source's bytes from the same place. That assumes that the
  file doesn't change meanwhile.
- A marked or filled file is written from end to end. Reading the marks is only tested.
- If the destination can't keep holes, the estimate counts every file's full length. Otherwise a
  file's contents count as exactly the destination's blocks that they touch. When files are replaced,
  the estimate is the most that's in use at any step.
- No copy starts in a dry run, or after the plan has found a problem, or if the estimate is more
  than the free bytes or inodes that the disk reports.
- A file is renamed into place only after it has been written and synced, and by a rename that can
  replace a file only with `--replace`.

## What's checked at run time
- The source's size, times and identity are compared before and after each file is read.
- A marked or filled copy is mapped before it's kept, in case the disk made holes in it.
- The runtime only lets the program read SOURCE and change DEST. src/kernel.c, which asks for the
  maps, runs outside those limits. It opens files only to read.

## What's only tested
- The kernel's maps, the probe of the destination, the allowance for the file system's own records,
  that `dig` finds every long run, the report, permissions and links.
- Kills, power cuts, failing disks and two runs at once, mostly in simulation.
- The real file systems tried are ext4 and tmpfs. A destination without holes is only simulated.
