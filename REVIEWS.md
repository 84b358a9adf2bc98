# Reviews

## 2027-01-07, at 56bda2e

**No bug found.**

### What I tried, on the built program
- The 23 given cases, which all match. Odd networks for `--range` and `--ignore`, repeated options, and
  the two together with an inventory.
- Dumps that are empty, cut short, joined together, in UTF-16, or have odd line ends, comments and
  interfaces. Odd addresses in an inventory.
- Folders and routers whose names have spaces, line breaks or bytes that aren't UTF-8. A folder inside
  the folder. Links within it, and out of it to the inventory and to system files.
- A printed inventory piped back in, and output saved into the folder. Closed standard streams.
- During a run: a dump cut short, removed or renamed over, the folder or its link swapped, signals, and
  a killed parser. 40 audits of 5,000 dumps that were being renamed over all counted every router.
- Size: five million entries in one dump (36 s), two million bad lines (9 s), 20,000 routers with an
  inventory and an ignored block (8 s), two routers in 500 sets (10 s), and lines of 10 MB (2 s).

### For the owner to decide
None of these breaks README.md or NOTES.md, but each could hurt a user. The first four exit with 0.

1. **A dump that's being rewritten in place can pass for clean.** The old table was `(*, 232.1.1.1)`,
   `(*, 239.1.1.1)`, `end`, and the new one had the two entries swapped. With the writer paused after
   its first line, the audit found nothing and gave no warning, though both tables have an entry to flag.
   A change during the read also passed once the file's modification time was put back. So did a member
   that had lost its `anycast-rp` line. Should `end` carry a checksum?
2. **Without an inventory, a router can be left out.** A wildcard in the range passed, with only a
   warning, in c.txt, in london/b.dump, and in a.dump.gz beside a clean a.dump. An inventory wouldn't
   catch that last one. There was no warning for a dump added after the run began, or for an anycast
   member with no dump. Should a set with only one member get a warning?
3. **Members are compared by the group's address alone.** With the same source, 239.1.1.0/24 on one and
   239.1.1.0/32 on the other agree, though the second lacks 255 of the groups. Yet 239.1.1.0/24 and
   239.1.1.7/24, which are one prefix, disagree. Should the prefix length count?
4. **`--ignore` can hide more than its block.** With `--ignore 239.255.0.0/16`, a member that lacks
   `(1.1.1.1, 239.255.0.0/8)` passes, though that prefix is all of 239.0.0.0/8. The ticket asks for this.
5. **`--ignore` can't quiet a shared tree,** which is NOTES.md's open question. With
   `--ignore 224.0.0.0/4`, a dump of `(*, 232.1.1.1)` and `(*, 224.0.0.0/4)` lists both, says "Ignored 0
   entries" and exits with 1. SPEC.md asks for the flag, but the ticket says that both are left out.
6. **A folder under /dev/shm can't be audited,** even through a link. The run exits with 2, and says
   "the foreign module src/parser can't start: a setting can't grant it …". Neither page mentions this.
   A folder with a line feed in its path fails too, as NOTES.md says.
