# Notes

## Rules that must always hold
1. My copy has exactly the source's length and bytes, including a hole at the very end.
2. A file that I marked as fully allocated never gains holes.
3. If the destination can't keep holes, the estimate uses full lengths.
4. I'm told beforehand if the copy won't fit, and then nothing is copied. This has the two limits
   under "Room" below.
5. I never find half a copy under a real name, whatever stopped the run.
6. My source is never changed, and nothing in the destination is replaced unless I ask.
7. A file is passed over as current only if it is. So when a real run of `--refresh --by-content`
   exits with 0, every copy has exactly its source's length and bytes.
8. A marked file whose copy has holes is never called current.
9. A current file's data is never written again.
10. A name is excluded only if a pattern matches it or a folder above it, below SOURCE.
11. Whatever DEST has under an excluded name stays as it was.
12. No run replaces a file that a link in SOURCE leads to, unless that link is excluded.
13. When a real run exits with 0, no write that began before it is missing from a file that it copied
    or compared by content, within the limit under "Busy files" in README.md.
14. Excluding a `.holecopy` never changes any other file's policy.
15. A folder that someone else makes in DEST after the plan is left alone, with all that it holds.

## Other rules that a user would notice
Marks
- A file is "marked as fully allocated" by a line `allocated NAME` in the policy file of its own
  folder, and that beats any policy. A file that merely has no holes isn't marked.
- Policies live in the source tree, in files named `.holecopy`, so a copy carries its marks with it.
- A mark in DEST counts. A run is refused if SOURCE's `.holecopy` would replace DEST's and so unmark a
  name that either side has. To unmark a file, take the line out on both sides, even if it's gone
  from SOURCE or excluded.
- A "long" run of zeros is 64 KiB, unless the policy gives a length.

Room
- The estimate counts on the room of the files that it replaces, and the forecast says so if the copy
  depends on it. Where a snapshot or an open program keeps that room, the copy starts, and some files
  fail and keep their old contents.
- The estimate doesn't allow for the worst that a disk's own records can take, so files can fail on a
  nearly full disk. On ext2 or ext3, blocks of data that lie megabytes apart take twice the estimate.
  On ext4 whose free space is all single blocks, a file takes 0.2% more.

Refreshing
- `--refresh` is `--replace`, but passes over what's current: a link with the same target, or a plain
  file with the same length and time (with `--by-content`, bytes) that has no holes if it's marked or
  filled. `--by-content` and `--brief` need it, and `--replace` can't go with it.
- `--refresh` refuses what `--replace` would, even if it's current: a source that can't be opened, or
  that's too long for `ulimit -f`, stops the run.
- Preallocated space in a copy isn't a hole. Where the disk can't show it, as on tmpfs, it's taken for
  one, and a marked or filled file is copied again.
- A copy that can't be read when it has to be isn't current, and is replaced.
- A current file gets the source's permissions, ACL, time and, where allowed, owner. If it has another
  name, it's never altered: it's only current if it has the source's already, or all that a new copy
  would get, which is tried on an empty draft. One that has to be altered is made private first, so
  a crash may leave it so until the next run.
- Both sides of a current file are looked at again when its turn comes. If the source has changed
  since the plan, or the copy is no longer current, that file fails and its copy is left alone.
- The estimate has nothing for what's current or for a folder that DEST has, but an ACL that differs.
- The table's row of current files is there even if there are none. It doesn't count links, and has
  the copies' real sizes in a dry run too.
- A file that fails is in neither of `--brief`'s counts. One that has holes, and also another name
  under which it would be altered, is `changed`.

Excluding
- `--exclude PATTERN` is matched against each whole name below SOURCE. Only `*` is special, and case
  matters. A pattern that's empty or has a `/` is refused.
- Apart from a `.holecopy`, what matches isn't looked at, whatever its kind, so it's never busy,
  skipped or in the way, and takes no room. It's only counted, once, and a folder as one. A name that
  only DEST has isn't excluded or counted.
- The argument after `--exclude` is its pattern, even if it starts with a dash.
- SOURCE's mark may name anything that a pattern matches, even if it's missing. One that could never
  be a name, such as `./a` or `..`, still stops the run.
- An excluded `.holecopy` is counted and isn't copied, but is otherwise like any other, even if all
  else in its folder is excluded. So it stops the run if it's open for writing, or changes as it's
  read. DEST's beside it is read as usual and isn't replaced, so it may have marks that SOURCE's lacks.

Planning
- Any problem that the plan finds stops the whole copy: an unreadable file, a name that's taken, a
  bad policy line, a mark that names no file, or a file that's too long for the destination or
  for `ulimit -f`.
- A source file that's seen to change during planning, or is open or mapped for writing when the plan
  looks at it, is busy, and doesn't stop the copy unless it's a `.holecopy`. It's named on standard
  error, and left out of the estimate and the report. Its earlier copy stays, and an exit code of 0
  becomes 1, in a dry run too.
- A file or a link that vanishes or is replaced during planning is seen to change, and so is any name
  that's gone before it's looked at.
- A failure during the copy only loses that one file. The rest go on.
- The destination is probed with a small temporary file, so even a dry run has to be able to write
  there. A missing DEST is made for that, and removed again if the copy doesn't start. Its parent has
  to exist.
- The estimate adds 512 bytes for each name, a block for each folder or link, 64 bytes for each extent
  of a file that has several, and 1/1024 of the data. Data and preallocated space are separate
  extents, and in a file where they meet, each extent adds 256 bytes. A folder of DEST that has names
  and gets more adds its own size and two blocks. An ACL adds its size, in whole blocks.
- Room that's reserved for root isn't counted as free. Quotas and compression aren't foreseen. A disk
  that doesn't report its free room is assumed to have enough.
- The estimate for `dig` comes from reading the file's data, so what it keeps is read twice.
- A file may be up to 2 EiB long, which is the limit of the library's file calls.

Policies
- Only `.holecopy` files at or below SOURCE give policies. They're copied, or excluded, like any other
  file.
- A `.holecopy` in a folder of DEST that's copied into only gives marks. It stops the copy if it can't
  be read or understood, or if a link would replace a file that it marks. A mark there that names no
  file on either side is ignored, and goes when that `.holecopy` is replaced.
- A `.holecopy` has to be a plain file of at most 64 MiB.
- Spaces around a marked name are dropped, so a name that starts or ends with one can't be marked.
- A run of zeros includes any holes in it. Only the whole blocks inside it can become a hole.
- Where the source's file system can't show preallocated space, as on tmpfs, `keep` only keeps it for
  a file that occupies its whole length.

The destination
- A file is built as `.holecopy-draft` at the top of DEST, and the next run removes one that a crash
  left. Anything under that name is taken for the draft, despite rules 12 and 15. A source with that
  name at its top is refused, unless it's excluded and DEST has none.
- A second run into the same DEST is refused while the first is going.
- SOURCE and DEST can't overlap, and a folder of DEST that's on another disk is refused.
- `--replace` replaces files and links, and never a folder. What only DEST has is left alone, and
  so is a name that's taken after the plan is made.
- A folder that someone else makes after the plan is only named, once, if SOURCE has that name. It
  counts as theirs even if it takes the place of one that the plan found or that the run made. Folders
  are told apart by inode number and time of birth. Where the disk has no such time, the owner stands
  in for it, and where it counts no inodes, the number is left out.
- On a disk that ignores case, a name that DEST has with another spelling stops the copy. If two
  names in SOURCE clash there and DEST has neither, the second file fails, and two folders merge.

What's copied
- Symbolic links are copied as they are, with no owner or time.
- Links are only followed for rule 12, at the end of planning, and if a file would be replaced. One
  that leads to a folder protects nothing in it. One that dangles, loops or passes a folder that the
  user can't enter leads to no file. Any other failure to follow one stops the copy.
- A link in DEST that SOURCE's link only passes through may be replaced, and can then become a loop.
- Pipes, sockets and devices are skipped with a warning, which doesn't change the exit code.
- Each name of a hard-linked file becomes a file of its own, and is counted and marked separately.
  If DEST has a link to it too, replacing that counts as a change, and the names after it fail.
- Permissions, ACLs, modification times and, where allowed, owners are kept. If permissions or times
  can't be, there's a warning, which doesn't change the exit code. A file's set-ID bits, a folder's
  default ACL and other extended attributes aren't kept, and a folder's owner always has full rights
  to it. A time that the disk can't hold becomes the nearest that it can, with no warning.
- A file gets those just after it gets its name, and a folder at the end. So a crash may leave a whole
  file that only the user who ran the copy can read, until the copy is run again.
- A subfolder that DEST already had keeps its permissions, until the end if `--replace` or
  `--refresh` is given. DEST itself only gets the source's if this run made it.
