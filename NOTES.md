# Notes

## Open questions
Should a dump that's written to during its own reading count as damaged? The ticket says that a changed
dump is damaged "if it was read". But such a reading can splice two lines into an entry that the router
never had, and so make up a finding (rules 3 and 4). So it counts as not read, and none of its entries
is used. Either way it's named, and the exit code is 2.

## Rules that must always hold
1. Every entry that is accepted from the parser has a multicast group, a prefix length of at most 32,
   and a source that is a unicast address or the wildcard.
2. A wildcard-source entry whose group is inside the source-specific range is always flagged, even in
   the block that `--ignore` names.
3. No other entry is ever flagged.
4. A disagreement is reported only when two members of the same anycast set hold different sources
   for the same group. A damaged dump never makes a router seem to lack a source.
5. If one member knows a source for a group, and another member's intact dump lacks it, that is
   reported, unless the group is in the block that `--ignore` names.
6. An audit that couldn't read every dump in full never passes for a clean one.
7. The audit changes no file, and the parser reads no folder of mine but the one that I name.
8. Every ROUTER.dump in the folder is audited, and every finding reaches the report. A disagreement
   names all of the members that know the source, and all that lack it.
9. An audit never exits with 0 or 1 while the folder has a misnamed dump, hidden or not. That's
   judged by the names that the run began with.
10. Every wildcard entry whose prefix shares an address with the range is in the report exactly once,
    as flagged or as wider, whatever `--ignore` names. No other entry is listed as either.
11. With an inventory, an audit exits with 0 or 1 only if every listed router's dump was read in full,
    and with 0 only if the routers and their sets are exactly those listed.
12. A valid inventory only adds lines to the report, and never lowers the exit code.
13. A printed inventory, given back with the same folder, is accepted and shows no difference.
14. A finding on a group outside the ignored block is reported just as it is without `--ignore`.
15. An audit that is incomplete without `--ignore` is incomplete with it.
16. An audit never exits with 0 or 1 if a dump changed while the dumps were being read, within
    README.md's limits.

## Other rules
- A unicast address is one from 1.0.0.0 to 223.255.255.255. An anycast RP's address has to be one too.
- A number with a leading zero is refused, in an address or a prefix length.
- A group may have bits set past its prefix length, and is reported as written.
- An entry's prefix is all the addresses that share the first LENGTH bits of its group address.
- Wider entries have the form and order of the flagged ones, and include a damaged dump's good
  entries. With none, their section is left out, heading and all.
- A set's members are the routers whose dumps name its address, even with an inventory. Without one,
  a router that has no dump isn't missed.
- Members are compared on every group that isn't ignored, inside the range too.
- A member with no entry for a group knows no sources for it, so it disagrees with one that knows any.
- The order of entries, repeated entries and wildcards never make members disagree.
- Nothing after a dump's `end` is used, and anything there but a comment makes the dump damaged.
- `end` carries no count or checksum, so a dump that has lost whole lines can pass for a whole one.
- ROUTER is any name that isn't empty, so edge-1.lon.dump is a dump. A hidden ROUTER.dump is one too, so
  the ._core-1.dump that a Mac may leave makes the audit incomplete until it's removed.
- The report shows a control character in a name, or a byte that isn't UTF-8, as U+FFFD.
- A name in the folder that isn't ROUTER.dump is skipped, with a warning if it's misnamed or isn't
  hidden. Subfolders aren't searched, and a folder with no dumps is an error, and gets no report.
- Only its name makes something a misnamed dump, so a subfolder named old.dumps is one. Misnamed dumps
  are listed in the order of their names' bytes, and shown as routers' names are.
- A dump that isn't a regular file, or is a link to somewhere that the parser may not read, is
  unreadable, and makes the audit incomplete.
- A dump that's added during the audit is counted and ordered like any other. A listed router is never
  said to have no dump if its dump was added or removed during the audit.
- A dump that's a link has changed if the file that it leads to has. A new mode, owner or hard link
  isn't a change.
- If the folder can't be listed again after the reading, every dump counts as changed.
- If the folder's path has a line feed in it, the parser's sandbox makes every dump unreadable. Naming
  the folder through a link gets round that.
- `--range` takes one network inside 224.0.0.0/4, with a prefix length and no bits set past it.
- The ignored block may overlap the range. Members then aren't compared on the groups that are in both.
- A faulty or second `--ignore` is refused even with `--print-inventory`.
- Routers are listed in the order of their files' names, entries in the order of their lines, sets by
  address, and disagreements by group and then source.
- A router with no dump comes where its dump would, so a missing core-4 comes before core. It's named
  on standard error too, as every other reason for exit code 2 is.
- The white space that a name in an inventory can't hold is all of Unicode's, such as a no-break space.
  A name may be `end`, `router` or `anycast-rp`.
- An inventory may begin with a byte-order mark, as a dump may. Every faulty line in it is reported, and
  no dump is read if it's refused.
- The inventory may be a pipe. If it's inside the folder, its name is treated like any other there.
