# Notes

## Rules that must always hold
1. Every entry that is accepted from the parser has a multicast group, a prefix length of at most 32,
   and a source that is a unicast address or the wildcard.
2. Every wildcard entry whose prefix shares an address with the range is in the report exactly once,
   whatever `--ignore` names. It's flagged if its group is inside the range, and is listed as wider if
   not. No other entry is listed as either.
3. A disagreement is reported exactly when one member of an anycast set knows a source for a group,
   another member's intact dump lacks it, and the group isn't in the ignored block. It names all of the
   members that know the source, and all whose intact dumps lack it.
4. Every ROUTER.dump in the folder is audited, and every finding reaches the report. One on a group
   outside the ignored block is reported just as it is without `--ignore`.
5. An audit never exits with 0 or 1, whatever `--ignore` names, if:
   - a dump couldn't be read in full, or a router in the inventory has no dump
   - the folder had a misnamed dump, hidden or not, when the run began
   - a dump changed while the dumps were being read, within README.md's limits
6. A valid inventory only adds lines to the report, and never lowers the exit code. With one, an audit
   exits with 0 only if the routers and their sets are exactly those listed.
7. A printed inventory, given back with the same folder, is accepted and shows no difference.
8. The audit changes no file, and the parser reads no folder of the user's but the one that's named.

## Other rules

### Addresses and dumps
- A unicast address is one from 1.0.0.0 to 223.255.255.255. An anycast RP's address has to be one too.
- A number with a leading zero is refused, in an address or a prefix length.
- An entry's prefix is all the addresses that share the first LENGTH bits of its group address. That
  address may have bits set past the prefix length, and is reported as written.
- The network of `--range` or `--ignore` is inside 224.0.0.0/4, with a prefix length and no bits set past
  it. A faulty or second `--ignore` is refused even with `--print-inventory`.
- A dump or an inventory may begin with a byte-order mark.
- Nothing after a dump's `end` is used, and anything there but a comment makes the dump damaged.

### Anycast sets
- A set's members are the routers whose dumps name its address, whatever an inventory says.
- Members are compared on every group that isn't ignored, inside the range too. The ignored block may
  overlap the range.
- A member with no entry for a group knows no sources for it, so it disagrees with one that knows any.
- The order of entries, repeated entries and wildcards never make members disagree.

### The folder
- ROUTER is any name that isn't empty, so edge-1.lon.dump is a dump. A hidden ROUTER.dump is one too, so
  the ._core-1.dump that a Mac may leave makes the audit incomplete until it's removed.
- A name that's skipped gets a warning if it's misnamed or isn't hidden.
- Only its name makes something a misnamed dump, so a subfolder named old.dumps is one.
- A dump that isn't a regular file, or is a link to somewhere that the parser may not read, is
  unreadable.
- If the folder's path has a line feed in it, the parser's sandbox makes every dump unreadable. Naming
  the folder through a link gets round that.
- A folder with no dumps gets no report.

### Dumps that change
- A dump that's added during the audit is counted and ordered like any other. A listed router is never
  said to have no dump if its dump was added or removed during the audit.
- A dump that's a link has changed if the file that it leads to has. A new mode, owner or hard link
  isn't a change.
- If the folder can't be listed again after the reading, every dump counts as changed.

### The inventory
- The white space that a name can't hold is all of Unicode's, such as a no-break space. A name may be
  `end`, `router` or `anycast-rp`.
- Every faulty line in an inventory is reported, and no dump is read if it's refused.
- The inventory may be a pipe. If it's inside the folder, its name is treated like any other there.

### The report
- Routers are listed in the order of their dumps' file names, and one with no dump comes where its dump
  would, so a missing core-4 comes before core.
- Flagged and wider entries are in the order of their lines, sets by address, disagreements by group and
  then source, and misnamed dumps in the order of their names' bytes.
- A control character in a router's or a file's name, or a byte that isn't UTF-8, is shown as U+FFFD.
