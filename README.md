# ssm-audit

Reads a folder of IPv4 multicast route-table dumps, one for each router, and lists:

- each router that holds shared-tree state, `(*, G)`, inside the source-specific range
- each router that holds a wider shared tree, which covers the whole range from outside it
- each anycast rendezvous-point (RP) set whose members know different sources for a group

## Running it

`stet build` writes tmp/main, and tmp/main.foreign, which has to stay beside it. Building needs
Python 3.11 or later and a C compiler.

    $ tmp/main testdata/dumps
    Routers with shared-tree state in 232.0.0.0/8:
      edge-1
        (*, 232.1.1.1/32) at line 1
        (*, 232.7.0.0/16) at line 3
    Anycast RP sets whose members disagree:
      10.255.0.1
        (192.0.2.10, 239.1.1.1) known to core-1; missing from core-2
    Audited 3 routers.

The range is 232.0.0.0/8 unless you choose another, as in
`tmp/main --range 239.0.0.0/8 testdata/dumps`.

A wildcard entry is *flagged* if its group address is inside the range, however short its prefix. It's
*wider* if its group address is outside, but its prefix takes in the range, as `(*, 232.0.0.0/8)` does
with `--range 232.1.0.0/16`. If there are wider entries, they get a section after the flagged ones:

    Routers with a wider shared tree that covers 232.1.0.0/16:
      edge-1
        (*, 232.0.0.0/8) at line 1

A wider entry may be an ordinary catch-all, such as `(*, 224.0.0.0/4)`, so it never changes the exit
code.

| Exit code | Meaning |
|-|-|
| 0 | Every dump was read in full, and there's no flagged entry or disagreement. |
| 1 | Every dump was read in full, and there's a flagged entry or a disagreement. |
| 2 | The audit is incomplete or couldn't start. Standard error says why. |
| 101 | The parser broke or returned a bad entry, so there's no report. |

Only files named ROUTER.dump count as dumps. Any other name is skipped, and is a *misnamed dump* if:

- it doesn't begin with ".", and
- it has ".dump" in it, in any mix of capital and small letters, and
- it doesn't begin with the exact file name of a dump in the folder.

So core-2.DUMP and core-3.dump.gz are misnamed, but core-2.dump.bak beside core-2.dump is only a spare
copy. A misnamed dump isn't read. It makes the audit incomplete, and the report's last line names it.

Other skipped names, such as notes.txt or a subfolder named london, don't change the exit code. So an
audit can still exit with 0 without a router whose dump is core-4.txt or london/core-4.dump.

## The dumps

The file core-1.dump is the dump of the router core-1. The Python parser, legacy/route_dump.py,
reads it:

    ! A comment runs from "!" to the end of the line.
    anycast-rp (10.255.0.1)
    (*, 239.1.1.0/24) in lo0 out eth1
    (192.0.2.9, 239.1.1.1) in eth0 out eth1,eth2
    end

- `anycast-rp` makes the router a member of the set with that address. It may be in several.
- An entry is `(SOURCE, GROUP/LENGTH)`. The source is `*` or a unicast address, the group is a
  multicast address, and the length is from 0 to 32, or 32 if it's left out. The `in` and `out`
  interfaces are optional, and the audit ignores them.
- `end` comes last, and shows that the dump wasn't cut short.
- Lines end in LF or CR LF. A line is bad if it has any other line break in the middle, or a zero
  byte anywhere, even in a comment, since entries could be hidden or lost there.

A dump with a bad line or no `end` is *damaged*, and each fault is reported with its line. Its good
entries are still audited, but its router is never said to be missing a source.

## What's proved, checked and tested

**Checked on every run.** Each entry is checked as it arrives from the parser, for a multicast group,
a prefix length of at most 32, and a unicast or wildcard source. The parser refuses bad entries
itself, so one that fails this check is a bug in the parser, and stops the run with exit code 101 and
no report. The parser runs in a sandbox that lets it write nothing, and read only the dump folder, its
own files, and the system's programs and libraries, which on Linux include all of /usr.

**Proved,** for whatever names the folder's listing gives and whatever the parser returns:

- That check accepts exactly the entries described above, and only those are audited.
- The text of `--range` is read as the network that it spells, and only a multicast one is accepted.
- Each ROUTER.dump in the folder becomes one router, and nothing else does. The router has just the
  entries and anycast sets that the parser returned for that file, or none if it was unreadable.
- The misnamed dumps are exactly the names described above, in the order of their bytes.
- Among a router's entries, those flagged are exactly the wildcard ones whose group address is
  inside the range. The wider ones are exactly the other wildcards whose prefix shares an address with
  the range, and each of those takes in all of it.
- A disagreement is found exactly when one member of a set knows a source for a group, and another
  member's intact dump lacks it. It names every member that knows it and every member that lacks it,
  and no other router.
- The report has one line for each flagged or wider entry, under its router in that section, and for
  each disagreement, under its set, and no other findings. It names each misnamed dump. No name can add
  a line to it.
- The command prints that report and nothing else on standard output, and only after the last dump
  has been parsed. It exits with 2 if any dump is damaged, unreadable or misnamed, or else with 1 if
  there's a flagged entry or a disagreement, or else with 0. It also exits with 2 if the folder can't
  be listed or has no dumps, or the report can't be written.
- The Stet code changes no file and runs no other program.

**Where the proofs stop.** They start from the options that Stet's library has read, the folder's
listing and the parser's answers. So they wouldn't notice a parser that lost or misread an entry, or
took a damaged dump for a whole one. They say nothing about a run that crashes or runs out of memory,
beyond what it may print or change first, and they rely on the claims of Stet's libraries.

**Only tested:**

- The Python parser and its glue, src/parser.py, and that they're given the folder that was named.
  Scripts work out the whole report again for 200 small, odd networks, and for one of 200,000 entries.
- That a dump is noticed if it's cut short, has a bad line or a run of zeros, or changes while it's
  being read. A dump has no checksum, so damage that leaves only good lines isn't noticed.
- That the check and the sandbox do stop a faulty parser. test/faulty_parser.py puts one in a copy of
  the built program.
- That sets and disagreements are in order, and that none is listed twice, nor any member within one.
- The default range, the messages on standard error, `--help`, and the exit code for a wrong command
  line.

Four million entries take about half a minute.
