# Reviews

## 2027-01-07, at 56bda2e

**No bug found.**

### What I tried, on the built program
- The 23 given cases, which all match. Odd networks for `--range` and `--ignore`, repeated options, and
  the two together with an inventory.
- Dumps that are empty, cut short, joined together, in UTF-16, or have odd line ends, comments and
  interfaces. Odd addresses in an inventory.
- Folders and routers whose names have spaces, line breaks or bytes that aren't UTF-8. A folder inside
  the folder. Links within it, and out of it to the inventory and to system files.
- A printed inventory piped back in, and output saved into the folder. Closed standard streams.
- During a run: a dump cut short, removed or renamed over, the folder or its link swapped, signals, and
  a killed parser. 40 audits of 5,000 dumps that were being renamed over all counted every router.
- Size: five million entries in one dump (36 s), two million bad lines (9 s), 20,000 routers with an
  inventory and an ignored block (8 s), two routers in 500 sets (10 s), and lines of 10 MB (2 s).

### For the owner to decide
None of these breaks README.md or NOTES.md, but each could hurt a user. The first four exit with 0.

1. **A dump that's being rewritten in place can pass for clean.** The old table was `(*, 232.1.1.1)`,
   `(*, 239.1.1.1)`, `end`, and the new one had the two entries swapped. With the writer paused after
   its first line, the audit found nothing and gave no warning, though both tables have an entry to flag.
   A change during the read also passed once the file's modification time was put back. So did a member
   that had lost its `anycast-rp` line. Should `end` carry a checksum?
2. **Without an inventory, a router can be left out.** A wildcard in the range passed, with only a
   warning, in c.txt, in london/b.dump, and in a.dump.gz beside a clean a.dump. An inventory wouldn't
   catch that last one. There was no warning for a dump added after the run began, or for an anycast
   member with no dump. Should a set with only one member get a warning?
3. **Members are compared by the group's address alone.** With the same source, 239.1.1.0/24 on one and
   239.1.1.0/32 on the other agree, though the second lacks 255 of the groups. Yet 239.1.1.0/24 and
   239.1.1.7/24, which are one prefix, disagree. Should the prefix length count?
4. **`--ignore` can hide more than its block.** With `--ignore 239.255.0.0/16`, a member that lacks
   `(1.1.1.1, 239.255.0.0/8)` passes, though that prefix is all of 239.0.0.0/8. The ticket asks for this.
5. **`--ignore` can't quiet a shared tree,** which is NOTES.md's open question. With
   `--ignore 224.0.0.0/4`, a dump of `(*, 232.1.1.1)` and `(*, 224.0.0.0/4)` lists both, says "Ignored 0
   entries" and exits with 1. SPEC.md asks for the flag, but the ticket says that both are left out.
6. **A folder under /dev/shm can't be audited,** even through a link. The run exits with 2, and says
   "the foreign module src/parser can't start: a setting can't grant it …". Neither page mentions this.
   A folder with a line feed in its path fails too, as NOTES.md says.

## 2027-01-07, second review, at 3a5f518

**No bug found.** I looked where the review above didn't.

### What I tried, on the built program
- 3,000 random networks against a new model, written from README.md and NOTES.md. They had groups on
  the edges of the range and the ignored block, odd spacing, damaged dumps and inventories. Every report
  and exit code matched.
- Every Unicode character in a router's name, and a printed inventory of all those it can hold, given back.
- Folders named through `..` after a link, or with a trailing space or shell characters. Dumps that are
  hard links, chains or loops of links, or devices. Python files in the folder named like the parser's.
- The program installed under odd paths, and run with an empty or misleading environment, few open
  files or little memory. A run that's suspended, and an inventory that takes 70 s to arrive.
- Slow readers of both output streams, on a pipe, a socket and a terminal. No line was lost.
- Size: 1,275 dumps of different lengths in one run, 20 million entries in one dump (200 s), 20,000 sets
  of two (7 s), 2,000 members in one set (7 s), 500,000 disagreements (5 s), 200 MB of random bytes (6 s),
  and lines meant to make the parser's patterns backtrack (under 1 s).

### For the owner to decide
These are besides the six above. None breaks SPEC.md, and the first five can exit with 0.

1. **Dumps that are replaced during a run can be compared across two collections.** core-1 knew only
   source A for a group, and core-2 only B. Between the reading of the two, I renamed new dumps over
   both, with the sources swapped. The audit found nothing and gave no warning, though the members
   disagreed both before and after. Members that agreed both before and after were likewise reported as
   disagreeing. README.md and NOTES.md call renaming safe, but that holds only for each dump by itself.
   Should a folder that changes during the run make the audit incomplete?
2. **Nothing shows whose a dump is, or how old.** With core-2.dump as a link to core-1.dump, or a copy of
   it dated 2017, the set agrees and the audit is clean, even with an inventory. And a backup named
   core-1.old.dump counts as a router, and disagrees with core-1. Should a dump give its router and time?
3. **A shared tree over the whole range can exit with 0.** With `--range 232.1.0.0/16`, `(*, 232.0.0.0/8)`
   is listed as wider, which a job that reads only the exit code won't see. The same prefix can also go
   either way: by default, `(*, 232.0.0.0/7)` exits with 1, and `(*, 233.0.0.0/7)` with 0. An earlier
   ticket asked for this, for the sake of catch-alls. Should only a true catch-all be let off?
4. **`--range` replaces the standard range.** With `--range 239.232.0.0/16`, `(*, 232.1.1.1)` passes, and
   a second `--range` is refused. So a network that uses both ranges needs two runs.
5. **A dump with a hidden name can be left out with no warning.** A wildcard in the range passed in a file
   named just .dump, as a script with an empty router name would write, and in .b.dump.Xy12Ab, as a copy
   under way may be named. Without an inventory, nothing shows that the router is absent.
6. **A low limit on file size stops every audit,** though the audit writes no file. After `ulimit -f 100`
   in bash, testdata/dumps exits with 101 and a panic, and wrongly says "the program has too many open
   files". A limit of 512 KB fails too, and one of 600 KB works.
