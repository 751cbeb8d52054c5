# Notes

## Rules that must always hold
README.md gives their limits, under "Limits" and "Busy files".

1. My copy has exactly the source's length and bytes, including a hole at the very end. I never find
   half a copy under a real name, whatever stopped the run.
2. A file that I marked as fully allocated never gains holes, and isn't called current if its copy has
   any.
3. I'm told beforehand if the copy won't fit, and then nothing is copied. If the destination can't keep
   holes, the estimate uses full lengths.
4. My source is never changed, and nothing in the destination is replaced unless I ask. Even then, no
   run replaces a file that a link in SOURCE leads to, unless that link is excluded.
5. A file is passed over as current only if it is, and its data is then never written again. So when a
   real run of `--refresh --by-content` exits with 0, every copy has exactly its source's length and
   bytes.
6. When a real run exits with 0, no write that began before it is missing from a file that it copied
   or compared by content.
7. A name is excluded only if a pattern matches it or a folder above it, below SOURCE. Whatever DEST
   has under it stays as it was, and excluding a `.holecopy` never changes any other file's policy.
8. A folder that someone else makes in DEST after the plan is left alone, with all that it holds.

## Other rules that a user would notice
Policies and marks
- Only `.holecopy` files at or below SOURCE give policies. One in a folder of DEST that's copied into
  only gives marks. On either side it has to be a plain file of at most 64 MiB that can be read and
  understood, or the run is refused.
- Only a line marks a file, and not its having no holes. Spaces around the name are dropped, so a name
  that starts or ends with one can't be marked.
- A mark in SOURCE that names no file stops the run. No pattern excuses one that could never be a name,
  such as `./a` or `..`. A mark in DEST that names nothing on either side is ignored, and goes when
  that `.holecopy` is replaced.
- A run is refused if a link would replace a marked file.
- A run of zeros includes any holes in it. Only the whole blocks inside it can become a hole.
- Preallocated space isn't a hole. Where a disk can't show it, as on tmpfs, `keep` only keeps it for a
  source that occupies its whole length, and a marked or filled copy that has some is copied again.

Room
- The estimate adds 512 bytes for each name, a block for each folder or link, 64 bytes for each extent
  of a file that has several, and 1/1024 of the data. Data and preallocated space are separate
  extents, and in a file where they meet, each extent adds 256 bytes. A folder of DEST that has names
  and gets more adds its own size and two blocks. An ACL adds its size, in whole blocks.
- A refresh counts nothing for a current file or a folder that DEST has, but an ACL that differs.
- On ext2 or ext3, blocks of data that lie megabytes apart take twice the estimate. On ext4 whose free
  space is all single blocks, a file takes 0.2% more.
- Room that's reserved for root isn't counted as free. Quotas and compression aren't foreseen. A disk
  that doesn't report its free room is assumed to have enough.
- The estimate for `dig` comes from reading the file's data, so what it keeps is read twice.
- The destination is probed with a small temporary file, so even a dry run has to be able to write
  there. A missing DEST is made for that, and removed again if the copy doesn't start. Its parent has
  to exist.

Planning
- A source that can't be opened stops the run, even if its copy is current. So does one that's longer
  than the destination or `ulimit -f` allows, or than 2 EiB.
- A file or a link that vanishes or is replaced during planning is busy, and so is any name that's gone
  before it's looked at. What's busy is left out of the estimate and the report.
- Links are only followed to see whether they lead to a file that would be replaced, at the end of
  planning, so a later one isn't seen. One that leads to a folder protects nothing in it. One that
  dangles, loops or passes a folder that the user can't enter leads to no file. Any other failure to
  follow one stops the run.
- The argument after `--exclude` is its pattern, even if it starts with a dash. An excluded name counts
  once, however many patterns match it, and is never skipped with a warning or in the way. A name that
  only DEST has isn't excluded or counted.

Refreshing
- A copy that can't be read when it has to be isn't current, and is replaced.
- A copy that has another name is only current if it has the source's permissions, ACL, time and owner
  already, or all that a new copy would get. Otherwise its reason is `changed`, even if it has holes.
- A current file that has to be altered is made private first, so a crash may leave it so until the
  next run.
- If the source of a current file has changed since the plan, or its copy is no longer current, that
  file fails and its copy is left alone.
- The table's row of current files is there even if there are none. It doesn't count links, and has
  the copies' real sizes in a dry run too.

The destination
- A second run into the same DEST is refused while the first is going.
- SOURCE and DEST can't overlap, and a folder of DEST that's on another disk is refused.
- Without `--replace` or `--refresh`, a file or link whose name is taken stops the run. With them, files
  and links are replaced, and never a folder. What only DEST has is left alone, and so is a name that's
  taken after the plan is made.
- A failure during the copy only loses that one file, which is in neither of `--brief`'s counts.
- Someone else's folder is named only once, and counts as theirs even if it takes the place of one that
  the plan found or the run made. Folders are told apart by inode number and time of birth. Where the
  disk has no such time, the owner stands in for it, and where it counts no inodes, the number is left
  out.
- On a disk that ignores case, a name that DEST has with another spelling stops the run. If two names
  in SOURCE clash there and DEST has neither, the second file fails, and two folders merge.

What's copied
- A link gets no owner or time. Pipes, sockets and devices are skipped with a warning, which doesn't
  change the exit code.
- Each name of a hard-linked file is counted and marked separately. If DEST has a link to it too,
  replacing that counts as a change, and the names after it fail.
- Permissions, ACLs, modification times and, where allowed, owners are kept. If permissions or times
  can't be, there's a warning, which doesn't change the exit code. A file's set-ID bits, a folder's
  default ACL and other extended attributes aren't kept, and a folder's owner always has full rights
  to it. A time that the disk can't hold becomes the nearest that it can, with no warning.
- A file gets those just after it gets its name, and a folder at the end. So a crash may leave a whole
  file that only the user who ran the copy can read, until the copy is run again.
- A subfolder that DEST already had keeps its permissions, until the end if `--replace` or `--refresh`
  is given. DEST itself gets the source's if this run made it.
