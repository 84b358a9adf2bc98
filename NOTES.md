# Notes

## Open questions
- **Does an entry's prefix length widen its group?** The spec speaks of a "group address", so here it
  doesn't: an entry's group is the address as written. With the range 232.0.0.0/8,
  `(*, 232.0.0.0/5)` is flagged, and `(*, 224.0.0.0/4)` isn't, though it covers the range. Likewise
  239.1.1.0/24 and 239.1.1.0/32 are one group when members are compared. The risk is a clean audit
  of a router whose shared tree covers the range: `(*, 232.0.0.0/8)` passes `--range 232.1.0.0/16`.
  The alternative is to flag every wildcard whose prefix overlaps the range.
- **Should members be compared on groups inside the source-specific range?** A rendezvous point plays
  no part in those, so a difference there may be harmless. The spec makes no exception, so they are.
- **Who is in an anycast set?** Here, the routers whose dumps name its address. So a member that has
  no dump in the folder isn't missed. The alternative is a list of the routers to expect.
- **Should a hidden file count as a dump?** Here it does, so that no router is passed over. But the
  ._core-1.dump that a Mac may leave beside a dump then makes the audit incomplete until it's removed.
- **Should a dump's `end` give its number of lines, or a checksum?** It has neither, so a dump that
  has lost whole lines, or is part of one table and part of another, can pass for a whole one.

## Rules that must always hold
1. Every entry that is accepted from the parser has a multicast group, a prefix length of at most 32,
   and a source that is a unicast address or the wildcard.
2. A wildcard-source entry whose group is inside the source-specific range is always flagged.
3. No other entry is ever flagged.
4. A disagreement is reported only when two members of the same anycast set hold different sources
   for the same group. A damaged dump never makes a router seem to lack a source.
5. If one member knows a source for a group, and another member's intact dump lacks it, that is
   reported.
6. An audit that couldn't read every dump in full never passes for a clean one.
7. The audit changes no file, and the parser reads no folder of mine but the one that I name.
8. Every ROUTER.dump in the folder is audited, and every finding reaches the report. A disagreement
   names all of the members that know the source, and all that lack it.
9. An audit never exits with 0 or 1 while the folder has a misnamed dump.

## Other rules
- A unicast address is one from 1.0.0.0 to 223.255.255.255. An anycast RP's address has to be one too.
- A number with a leading zero is refused, in an address or a prefix length.
- A group may have bits set past its prefix length, and is reported as written.
- A member with no entry for a group knows no sources for it, so it disagrees with one that knows any.
- The order of entries, repeated entries and wildcards never make members disagree.
- Nothing after a dump's `end` is used, and anything there but a comment makes the dump damaged.
- ROUTER is any name that isn't empty, so edge-1.lon.dump is a dump, and so is a hidden ._core-1.dump.
  The report shows a control character in a name, or a byte that isn't UTF-8, as U+FFFD.
- A name in the folder that isn't ROUTER.dump is skipped, with a warning unless it's hidden.
  Subfolders aren't searched, and a folder with no dumps is an error, and gets no report.
- Only its name makes something a misnamed dump, so a subfolder named old.dumps is one. Misnamed dumps
  are listed in the order of their names' bytes, and shown as routers' names are.
- A dump that isn't a regular file, or is a link to somewhere that the parser may not read, is
  unreadable, and makes the audit incomplete.
- So is a dump whose size or modification time changes while it's being read. Renaming a new dump over
  the old one is safe.
- If the folder's path has a line feed in it, the parser's sandbox makes every dump unreadable. Naming
  the folder through a link gets round that.
- `--range` takes one network inside 224.0.0.0/4, with a prefix length and no bits set past it.
- Routers are listed in the order of their files' names, entries in the order of their lines, sets by
  address, and disagreements by group and then source.
