# ssm-audit

Reads a folder of IPv4 multicast route-table dumps, one for each router, and lists:

- each router that holds shared-tree state, `(*, G)`, inside the source-specific range
- each router that holds a wider shared tree, which covers the whole range from outside it
- each anycast rendezvous-point (RP) set whose members know different sources for a group
- each router that differs from an inventory, if you give it one

## Running it

`stet build` writes tmp/main, and tmp/main.foreign, which has to stay beside it. Building needs
Python 3.11 or later and a C compiler.

    $ tmp/main testdata/example
    Routers with shared-tree state in 232.0.0.0/8:
      edge-1
        (*, 232.1.1.1/32) at line 1
        (*, 232.7.0.0/16) at line 3
    Anycast RP sets whose members disagree:
      10.255.0.1
        (192.0.2.10, 239.1.1.1) known to core-1; missing from core-2
    Audited 3 routers.

The range is 232.0.0.0/8 unless you choose another, as in
`tmp/main --range 239.0.0.0/8 testdata/example`.

A wildcard entry is *flagged* if its group address is inside the range, however short its prefix. It's
*wider* if its group address is outside, but its prefix takes in the range, as `(*, 232.0.0.0/8)` does
with `--range 232.1.0.0/16`. If there are wider entries, they get a section after the flagged ones:

    Routers with a wider shared tree that covers 232.1.0.0/16:
      edge-1
        (*, 232.0.0.0/8) at line 1

A wider entry may be an ordinary catch-all, such as `(*, 224.0.0.0/4)`, so it never changes the exit
code.

| Exit code | Meaning |
|-|-|
| 0 | Every dump was read in full, and there's no flagged entry, disagreement or difference. |
| 1 | Every dump was read in full, and there's a flagged entry, a disagreement or a difference. |
| 2 | The audit is incomplete or couldn't start. Standard error says why. |
| 101 | The parser broke or returned a bad entry, so there's no report. |

Only files named ROUTER.dump count as dumps. Any other name is skipped, and is a *misnamed dump* if:

- it has ".dump" in it, in any mix of capital and small letters, and
- it doesn't begin with the exact file name of a dump in the folder, or with one "." and then such a name.

So core-2.DUMP, core-3.dump.gz and a file named just .dump are misnamed, but core-2.dump.bak and
.core-2.dump.swp beside core-2.dump are only spare copies. A misnamed dump isn't read, hidden or not. It
gets a warning, makes the audit incomplete, and is named at the report's end.

Other skipped names, such as notes.txt or a subfolder named london, don't change the exit code. So
unless it has an inventory, an audit can still exit with 0 without a router whose dump is core-4.txt or
london/core-4.dump.

## Dumps that change during an audit

**Audit once collection has finished.** Dumps from two collections can hide a disagreement, or make one
up. So a dump has *changed* if it's added, removed or replaced, or gets another size or modification
time, between the start of the first dump's reading and the end of the last's. That includes renaming a
new dump over the old one.

A changed dump counts as damaged if it was read, and as unreadable if not. So it's named on standard
error and at the report's end, its router is never said to be missing a source, `--print-inventory` is
refused, and the exit code is 2. One that's written to during its own reading counts as not read, since
even a single line may be a splice of two. Other files are judged by the names that the run began with.

The folder is looked at just before the reading and just after, so these can go unseen:

- a change that's undone in time, such as a dump that's added and then removed
- a change that keeps the dump's size, modification time and inode number. A file that's removed and
  written again may get its old number back.
- a half-collected folder that stays still for the whole run

## Ignoring a block of groups

Some groups are meant to stay within a site, so a set's members always disagree on them.
`--ignore NETWORK` leaves out each entry whose group address is inside that block, whatever its source
or prefix length, unless it's flagged or wider:

    $ tmp/main --ignore 239.255.0.0/16 testdata/ignore/site-local
    Routers with shared-tree state in 232.0.0.0/8: none
    Anycast RP sets whose members disagree: none
    Audited 3 routers.
    Ignored 5 entries in 239.255.0.0/16.

The count covers every dump, even a damaged one or one whose router is in no set, and a repeated entry
counts each time. NETWORK is written as for `--range`. A faulty one, or a second `--ignore`, is refused
with no report and exit code 2.

**A flagged or wider entry can't be ignored.** Even in the block, it's listed as usual and isn't counted,
and a flagged one still makes the exit code at least 1.

A bad line still damages its dump, whatever group it names. Line numbers, the members of each set, the
differences from an inventory and what `--print-inventory` prints all stay as they are.

## The dumps

The file core-1.dump is the dump of the router core-1. The Python parser, legacy/route_dump.py,
reads it:

    ! A comment runs from "!" to the end of the line.
    anycast-rp (10.255.0.1)
    (*, 239.1.1.0/24) in lo0 out eth1
    (192.0.2.9, 239.1.1.1) in eth0 out eth1,eth2
    end

- `anycast-rp` makes the router a member of the set with that address. It may be in several.
- An entry is `(SOURCE, GROUP/LENGTH)`. The source is `*` or a unicast address, the group is a
  multicast address, and the length is from 0 to 32, or 32 if it's left out. The `in` and `out`
  interfaces are optional, and the audit ignores them.
- `end` comes last, and shows that the dump wasn't cut short.
- Lines end in LF or CR LF. A line is bad if it has any other line break in the middle, or a zero
  byte anywhere, even in a comment, since entries could be hidden or lost there.

A dump with a bad line or no `end` is *damaged*, and each fault is reported with its line. Its good
entries are still audited, but its router is never said to be missing a source.

## The inventory

`--inventory FILE` says which routers there should be, and which anycast sets each should be in:

    router core-1 anycast-rp 10.255.0.1 10.255.0.2
    router edge-1    ! in no set
    end

Words are separated by spaces or tabs. Comments, blank lines, line ends, addresses and `end` follow a
dump's rules. A name is matched exactly, and can't hold white space, "!", "/" or anything that the
report would replace. An inventory is refused, with no report and exit code 2, if it's unreadable, has
a bad line, lacks `end`, lists no router, lists one twice or repeats an address on a line. So is a
second `--inventory`.

The report then has one more section, after the disagreements:

    Routers that differ from the inventory:
      core-2
        should be in anycast set 10.255.0.1
        shouldn't be in anycast set 10.255.0.9
      core-4
        has no dump
        wasn't compared in anycast set 10.255.0.1
      lab-1
        isn't in the inventory

| Line | Meaning |
|-|-|
| has no dump | It's listed, and the folder has no ROUTER.dump for it. |
| isn't in the inventory | It has a dump, even an unreadable one, and isn't listed. It's still audited. |
| should be in | The inventory gives it the set, and its intact dump doesn't name it. |
| shouldn't be in | Its dump, even a damaged one, names a set that the inventory doesn't give it. |
| wasn't compared in | The inventory gives it the set, but it has no dump. |

Any difference makes the exit code at least 1. A router with no dump makes the audit incomplete, and
the report's last line names it.

For a first inventory, `tmp/main --print-inventory FOLDER > net.txt` lists the routers and sets that the
folder has now, so check them before you rely on it. That isn't an audit, and exits with 0 whatever the
findings would be. It's refused if the audit would be incomplete or couldn't start, if an inventory
can't hold some router's name, or together with `--inventory`.

## Limits

- A folder under /dev/shm can't be audited, even through a link, and the run exits with 2.
- A low limit on file size stops every audit. After `ulimit -f 100`, it exits with 101, and wrongly
  blames too many open files.
- Nothing shows whose a dump is, or how old. A copy of core-1.dump passes as core-2, even with an
  inventory.
- Members are compared by a group's address alone. So 239.1.1.0/24 agrees with 239.1.1.0/32, but not with
  239.1.1.7/24.

## What's proved, checked and tested

**Checked on every run.** Each entry is checked as it arrives from the parser, for a multicast group,
a prefix length of at most 32, and a unicast or wildcard source. The parser refuses bad entries
itself, so one that fails this check is a bug in the parser, and stops the run with exit code 101 and
no report. The parser runs in a sandbox that lets it write nothing, and read only the dump folder, its
own files, and the system's programs and libraries, which on Linux include all of /usr.

**Proved,** for whatever the folder's listings give, the parser returns and the inventory holds:

- Every audited entry has a multicast group, a prefix length from 0 to 32, and a unicast or wildcard
  source.
- The text of `--range` or `--ignore` is read as the network that it spells, and only a multicast one is
  accepted.
- Each ROUTER.dump in the folder becomes one router, and nothing else does. The router has just the
  entries and anycast sets that the parser returned for that file, or none if it was unreadable.
- Each dump's version is looked up before the first dump is read. After the last, the folder is listed
  and the versions are looked up again. A dump that's gone or has another version is then damaged, one
  that's new is unreadable, and the rest stay as they were read.
- An audit exits with 0 or 1, and `--print-inventory` with 0, only if the second listing has just the dumps
  of the first, and each had the same version both times.
- The misnamed dumps are exactly those described under "Running it", in the order of their names' bytes.
- An entry is flagged exactly when it's a wildcard whose group address is inside the range. Any other
  wildcard is listed as wider exactly when its prefix overlaps the range, and it then covers all of it.
- A disagreement is found exactly when one member of a set knows a source for a group that isn't
  ignored, and another member's intact dump lacks it. It names every member that knows it and every
  member that lacks it, and no other router.
- An inventory is accepted only if it has an `end`, lists a router, and no line was found to be bad. It
  then gives just the routers and sets that were read from its lines. Reading them is only tested.
- The differences from an inventory are exactly those in the table under "The inventory", with the
  routers in the order of their dumps' names.
- The report has a line for each flagged or wider entry, disagreement and difference, under the right
  router or set, and no other findings. It names each misnamed dump and each router with no dump. No
  name can add a line to it.
- An audit prints that report and nothing else on standard output, and only after the last dump has
  been parsed.
- An audit exits with 2 if any dump is damaged, unreadable, misnamed or missing. It also does if the
  inventory is refused, the folder can't be listed or has no dumps, or the report can't be written.
  Otherwise it exits with 1 if there's a flagged entry, a disagreement or a difference, and with 0 if not.
- With an inventory, an audit exits with 0 or 1 only if every listed router's dump was read in full,
  and with 0 only if the routers and their sets are exactly those listed.
- An accepted inventory only adds lines to the report, and never lowers the exit code.
- `--ignore` changes the report only by dropping the disagreements on groups in its block, and adding its
  line. The other disagreements keep their sets, members and order. The count is that of the entries in
  the block that are neither flagged nor wider.
- An audit is incomplete with `--ignore` exactly when it's incomplete without it.
- `--print-inventory` prints nothing, and exits with 2, if a dump is damaged, unreadable or misnamed.
  The inventory that it works out has exactly the folder's routers and their sets. Writing that as
  text, and reading it back, is only tested.
- The Stet code changes no file, and runs no program but the parser.

**Where the proofs stop.** They start from the options that Stet's library has read, the folder's
listings, the parser's answers and the inventory's bytes. So they wouldn't notice a parser that lost or
misread an entry, or took a damaged dump for a whole one: "intact" and "read in full" mean only that the
parser reported no fault, and gave the dump the same version before and after. A run may still crash or
run out of memory, and the proofs rely on the claims of Stet's libraries.

**Only tested:**

- The Python parser and its glue, src/parser.py, and that they're given the folder that was named.
  Scripts work out the whole report again for 200 small, odd networks, and for one of 200,000 entries,
  with and without an inventory or an ignored block.
- That a valid inventory is accepted, how it's split into lines, what each line says and which are bad,
  and which names it can hold. That it's refused for a repeated router or a line after `end`. A script
  checks that its lines and addresses follow a dump's rules.
- The text of a printed inventory, and that it's accepted when it's given back.
- That a dump is noticed if it's cut short, has a bad line or a run of zeros, or if its size or
  modification time changes while it's being read. A dump has no checksum, so damage that leaves only
  good lines isn't noticed, and one that's half overwritten can pass for whole.
- That a dump's version, which is its inode, size and modification time, differs when it has changed, and
  only then. Each of the 200 small networks is run again while its dumps are changed in random ways.
- That the check on entries lets every valid one through, and that it and the sandbox do stop a faulty
  parser. test/faulty_parser.py puts one in a copy of the built program.
- The order of routers, sets, disagreements, their members, and the lines under a router that differs.
  That none of those is listed twice.
- The default range, the messages on standard error, `--help`, and the exit code for a wrong command
  line, such as one with a second `--ignore`.

Four million entries take about half a minute.
