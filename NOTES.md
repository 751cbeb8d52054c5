# Notes

## Open questions about the spec
- **How is a file "marked as fully allocated"?** The spec doesn't say. Here it's a line
  `allocated NAME` in the policy file of the file's own folder, and it beats any policy. A file that
  merely has no holes isn't marked, or there would be nothing to turn into holes.
- **Where do per-folder policies live?** Here they're in the source tree, in files named `.holecopy`,
  so that a forgotten option can't lose a mark, and a copy carries its marks with it.
- **How long is a "long" run of zeros?** Here it's 64 KiB, unless the policy gives a length.

## Rules that must always hold
1. My copy has exactly the source's length and bytes, including a hole at the very end.
2. A file that I marked as fully allocated never gains holes.
3. If the destination can't keep holes, the estimate uses full lengths.
4. I'm told beforehand if the copy won't fit, and then nothing is copied.
5. I never find half a copy under a real name, whatever stopped the run.
6. My source is never changed, and nothing in the destination is replaced unless I ask.
