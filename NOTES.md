# Notes

## Open questions about the spec
- **May the first holder of a repeated position still win it?** Here it can't. If it could, the
  backward links that the restarted counter hands out would skip its line. So a restarted counter
  seals the head of every chain first, and a sealed head refuses entries with older tickets. Rules 1
  to 3 don't depend on the seal.
- **Do storage nodes fail?** The spec kills only writers and the counter, so they don't, and chains
  are never rearranged.

## Rules that must always hold
1. A position that has been read, as an entry or as junk, never changes, and every reader reads the
   same thing there.
2. A half-written entry is completed from the head of its chain: no node ever holds anything but
   what the head holds.
3. Only one writer wins a position, even if the counter hands it out twice, and a line that a writer
   was told is in the log is what readers find there.
4. No line is in the log twice.
5. Following a service's backward links finds all of its lines, and no others.
6. A dead writer blocks nobody: readers get to the end of the log, and the other writers finish.
