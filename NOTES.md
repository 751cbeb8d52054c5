# Notes

## Open questions about the spec
- **How is a file "marked as fully allocated"?** The spec doesn't say. Here it's a line
  `allocated NAME` in the policy file of the file's own folder, and it beats any policy. A file that
  merely has no holes isn't marked, or there would be nothing to turn into holes.
- **Where do per-folder policies live?** Here they're in the source tree, in files named `.holecopy`,
  so that a forgotten option can't lose a mark, and a copy carries its marks with it.
- **Does a mark in DEST count?** Here it does, or `--replace` could put holes in a marked file. And a
  run is refused if SOURCE's `.holecopy` would replace DEST's and so unmark a name that either
  side has. To unmark a file, take the line out on both sides, even if it's gone from SOURCE. The
  alternative is to let SOURCE's file win, and then a mark that only DEST has is gone by the next run.
- **May the estimate count on the room of the files that it replaces?** Here it does, and the forecast
  says so if the copy depends on it. Where a snapshot or an open program keeps that room, rule 4 is
  broken: the copy starts, and some files fail and keep their old contents. The alternative is to
  refuse, and then `--replace` needs room for a whole second copy.
- **Should the estimate allow for the worst that a disk's own records can take?** Here it doesn't, so
  rule 4 can be broken on a nearly full disk. On ext2 or ext3, blocks of data that lie megabytes apart
  take twice the estimate. On ext4 whose free space is all single blocks, a file takes 0.2% more. The
  alternative is to add index blocks for every extent, which refuses many copies that would fit.
- **How long is a "long" run of zeros?** Here it's 64 KiB, unless the policy gives a length.

## Rules that must always hold
1. My copy has exactly the source's length and bytes, including a hole at the very end.
2. A file that I marked as fully allocated never gains holes.
3. If the destination can't keep holes, the estimate uses full lengths.
4. I'm told beforehand if the copy won't fit, and then nothing is copied.
5. I never find half a copy under a real name, whatever stopped the run.
6. My source is never changed, and nothing in the destination is replaced unless I ask.

## Other rules that a user would notice
Planning
- Any problem that the plan finds stops the whole copy: an unreadable file, a name that's taken, a
  bad policy line, a mark that names no file, or a file that's too long for the destination or
  for `ulimit -f`.
- A failure during the copy only loses that one file. The rest go on.
- The destination is probed with a small temporary file, so even a dry run has to be able to write
  there. A missing DEST is made for that, and removed again if the copy doesn't start. Its parent has
  to exist.
- The estimate adds 512 bytes for each name, a block for each folder or link, 64 bytes for each extent
  of a file that has several, and 1/1024 of the data. Data and preallocated space are separate
  extents, and in a file where they meet, each extent adds 256 bytes. A folder of DEST that has names
  and gets more adds its own size and two blocks. An ACL adds its size, in whole blocks.
- Room that's reserved for root isn't counted as free. Quotas and compression aren't foreseen. A disk
  that doesn't report its free room is assumed to have enough.
- The estimate for `dig` comes from reading the file's data, so what it keeps is read twice.
- A file may be up to 2 EiB long, which is the limit of the library's file calls.

Policies
- Only `.holecopy` files at or below SOURCE give policies. They're copied like any other file.
- A `.holecopy` in a folder of DEST that's copied into only gives marks. It stops the copy if it can't
  be read or understood, or if a link would replace a file that it marks. A mark there that names no
  file on either side is ignored, and goes when that `.holecopy` is replaced.
- A `.holecopy` has to be a plain file of at most 64 MiB.
- Spaces around a marked name are dropped, so a name that starts or ends with one can't be marked.
- A run of zeros includes any holes in it. Only the whole blocks inside it can become a hole.
- Where the source's file system can't show preallocated space, as on tmpfs, `keep` only keeps it for
  a file that occupies its whole length.

The destination
- A file is built as `.holecopy-draft` at the top of DEST, and the next run removes one that a crash
  left. A source with that name at its top is refused.
- A second run into the same DEST is refused while the first is going.
- SOURCE and DEST can't overlap, and a folder of DEST that's on another disk is refused.
- `--replace` replaces files and links, and never a folder. What only DEST has is left alone, and
  so is a name that's taken after the plan is made.
- On a disk that ignores case, a name that DEST has with another spelling stops the copy. If two
  names in SOURCE clash there and DEST has neither, the second file fails, and two folders merge.

What's copied
- Symbolic links are copied as they are, with no owner or time, and never followed.
- Pipes, sockets and devices are skipped with a warning, which doesn't change the exit code.
- Each name of a hard-linked file becomes a file of its own, and is counted and marked separately.
  If DEST has a link to it too, replacing that counts as a change, and the names after it fail.
- Permissions, ACLs, modification times and, where allowed, owners are kept. If permissions or times
  can't be, there's a warning, which doesn't change the exit code. A file's set-ID bits, a folder's
  default ACL and other extended attributes aren't kept, and a folder's owner always has full rights
  to it. A time that the disk can't hold becomes the nearest that it can, with no warning.
- A file gets those just after it gets its name, and a folder at the end. So a crash may leave a whole
  file that only the user who ran the copy can read, until the copy is run again.
- A subfolder that DEST already had keeps its permissions, until the end if `--replace` is given. DEST
  itself only gets the source's if this run made it.
