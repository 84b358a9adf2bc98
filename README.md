# ssm-audit

ssm-audit is a command for operators who run IPv4 source-specific multicast. It reads a folder of
route-table dumps, one for each router, and answers two questions:

- Which routers still hold shared-tree state, `(*, G)`, for groups in the source-specific range, which
  should only ever be joined by source?
- In which anycast rendezvous-point (RP) sets do the members know different sources for a group?

If you give it an inventory, it also says which routers differ from that.

## A first audit

The folder testdata/example has the dumps of three routers. This is the dump of the router core-1:

    $ cat testdata/example/core-1.dump
    ! London
    anycast-rp (10.255.0.1)
    (*, 239.1.1.1) in lo0 out eth1
    (192.0.2.9, 239.1.1.1) in eth0 out eth1
    (192.0.2.10, 239.1.1.1) in eth0 out eth1,eth2
    end

Build the program with `stet build`, which needs Python 3.11 or later and a C compiler. It writes
tmp/main, and tmp/main.foreign, which has to stay beside it. Then name the folder to audit:

    $ tmp/main testdata/example
    Routers with shared-tree state in 232.0.0.0/8:
      edge-1
        (*, 232.1.1.1/32) at line 1
        (*, 232.7.0.0/16) at line 3
    Anycast RP sets whose members disagree:
      10.255.0.1
        (192.0.2.10, 239.1.1.1) known to core-1; missing from core-2
    Audited 3 routers.

Here edge-1 has two shared trees in the range, and core-2 lacks a source that core-1 knows. So this
run exits with 1.

| Exit code | Meaning |
|-|-|
| 0 | Every dump was read in full, and there's no flagged entry, disagreement or difference. |
| 1 | Every dump was read in full, and there's a flagged entry, a disagreement or a difference. |
| 2 | The audit is incomplete or couldn't start. Standard error says why. |
| 101 | The parser broke or returned a bad entry, so there's no report. |

An audit is *incomplete* if a dump is damaged, unreadable or misnamed, or if a router in the inventory
has no dump. It still prints its report, whose last lines name those files and routers.

## Options

    tmp/main [--range NETWORK] [--ignore NETWORK] [--inventory FILE | --print-inventory] FOLDER

| Option | What it does |
|-|-|
| `--range NETWORK` | Sets the source-specific range, in place of 232.0.0.0/8. |
| `--ignore NETWORK` | Leaves a block of groups out of the audit. |
| `--inventory FILE` | Also checks that the routers and their anycast sets are those in FILE. |
| `--print-inventory` | Prints the folder's inventory in place of a report. |
| `-h`, `--help` | Lists the options. |

NETWORK is a multicast network, such as 239.0.0.0/8. A faulty one is refused, with no report and exit
code 2, and so is a second `--range`, `--ignore` or `--inventory`.

## The dumps

The file ROUTER.dump is the dump of the router ROUTER. A Python parser, legacy/route_dump.py, reads it.

- An entry is `(SOURCE, GROUP/LENGTH)`. The source is `*`, which is the wildcard, or a unicast address.
  The group is a multicast address, and the length is from 0 to 32, or 32 if it's left out. The `in` and
  `out` interfaces are optional, and the audit ignores them.
- `anycast-rp (ADDRESS)` makes the router a member of the set with that address. It may be in several.
- `end` comes last, and shows that the dump wasn't cut short.
- A comment runs from "!" to the end of the line.
- Lines end in LF or CR LF. A line is bad if it has any other line break in the middle, or a zero
  byte anywhere, even in a comment, since entries could be hidden or lost there.

A dump with a bad line or no `end` is *damaged*, and each fault is reported with its line. Its good
entries are still audited, but its router is never said to be missing a source. A dump that was read
and isn't damaged is *intact*.

### Other files in the folder

Any name but ROUTER.dump is skipped, and is a *misnamed dump* if:

- it has ".dump" in it, in any mix of capital and small letters, and
- it doesn't begin with the exact file name of a dump in the folder, or with one "." and then such a name.

So core-2.DUMP, core-3.dump.gz and a file named just .dump are misnamed, but core-2.dump.bak and
.core-2.dump.swp beside core-2.dump are only spare copies. A misnamed dump isn't read, hidden or not. It
gets a warning, and makes the audit incomplete. Other skipped names, such as notes.txt or a subfolder
named london, don't change the exit code.

### Dumps that change during an audit

**Audit once collection has finished.** Dumps from two collections can hide a disagreement, or make one
up. So a dump has *changed* if it's added, removed or replaced, or gets another size or modification
time, between the start of the first dump's reading and the end of the last's. That includes renaming a
new dump over the old one.

A changed dump counts as damaged if it was read, and as unreadable if not. So it's named on standard
error and at the report's end, its router is never said to be missing a source, `--print-inventory` is
refused, and the exit code is 2. One that's written to during its own reading counts as not read, since
even a single line may be a splice of two. Other files are judged by the names that the run began with.

## Flagged and wider entries

A wildcard entry is *flagged* if its group address is inside the range, however short its prefix. It's
*wider* if its group address is outside, but its prefix takes in the range. If there are wider entries,
they get a section after the flagged ones:

    $ tmp/main --range 232.1.0.0/16 testdata/shared_trees/only-wider
    Routers with shared-tree state in 232.1.0.0/16: none
    Routers with a wider shared tree that covers 232.1.0.0/16:
      edge-1
        (*, 232.0.0.0/8) at line 1
    Anycast RP sets whose members disagree: none
    Audited 1 router.

A wider entry may be an ordinary catch-all, such as `(*, 224.0.0.0/4)`, so it never changes the exit
code.

## Ignoring a block of groups

Some groups are meant to stay within a site, so a set's members always disagree on them.
`--ignore NETWORK` leaves out each entry whose group address is inside that block, whatever its source
or prefix length, unless it's flagged or wider:

    $ tmp/main --ignore 239.255.0.0/16 testdata/ignore/site-local
    Routers with shared-tree state in 232.0.0.0/8: none
    Anycast RP sets whose members disagree: none
    Audited 3 routers.
    Ignored 5 entries in 239.255.0.0/16.

The count covers every dump, even a damaged one or one whose router is in no set, and a repeated entry
counts each time.

**A flagged or wider entry can't be ignored.** Even in the block, it's listed as usual and isn't counted,
and a flagged one still makes the exit code at least 1.

A bad line still damages its dump, whatever group it names. `--ignore` doesn't affect line numbers, the
members of each set, the differences from an inventory or what `--print-inventory` prints.

## The inventory

`--inventory FILE` says which routers there should be, and which anycast sets each should be in:

    router core-1 anycast-rp 10.255.0.1 10.255.0.2
    router edge-1    ! in no set
    end

Words are separated by spaces or tabs. Comments, blank lines, line ends, addresses and `end` follow a
dump's rules. A name is matched exactly, and can't hold white space, "!", "/" or anything that the
report would replace. An inventory is refused, with no report and exit code 2, if it's unreadable, has
a bad line, lacks `end`, lists no router, lists one twice or repeats an address on a line.

The report then has one more section, after the disagreements, which looks like this:

    Routers that differ from the inventory:
      core-2
        should be in anycast set 10.255.0.1
        shouldn't be in anycast set 10.255.0.9
      core-4
        has no dump
        wasn't compared in anycast set 10.255.0.1
      lab-1
        isn't in the inventory

| Line | Meaning |
|-|-|
| has no dump | It's listed, and the folder has no ROUTER.dump for it. |
| isn't in the inventory | It has a dump, even an unreadable one, and isn't listed. It's still audited. |
| should be in | The inventory gives it the set, and its intact dump doesn't name it. |
| shouldn't be in | Its dump, even a damaged one, names a set that the inventory doesn't give it. |
| wasn't compared in | The inventory gives it the set, but it has no dump. |

Any difference makes the exit code at least 1. A router with no dump makes the audit incomplete, and
the report's last line names it.

For a first inventory, `tmp/main --print-inventory FOLDER > net.txt` lists the routers and sets that the
folder has now, so check them before you rely on it. That isn't an audit, and exits with 0 whatever the
findings would be. It's refused if the audit would be incomplete or couldn't start, if an inventory
can't hold some router's name, or together with `--inventory`.

## Limits

An audit can miss these things:

- Unless it has an inventory, it can exit with 0 without a router whose dump is core-4.txt or
  london/core-4.dump.
- Nothing shows whose a dump is, or how old. A copy of core-1.dump passes as core-2, even with an
  inventory.
- A dump has no checksum, so damage that leaves only good lines isn't noticed. One that has lost whole
  lines, or is half overwritten, can pass for whole.
- Members are compared by a group's address alone. So 239.1.1.0/24 agrees with 239.1.1.0/32, but not with
  239.1.1.7/24.
- The folder is only looked at just before the reading and just after. So a change goes unseen if it's
  undone in time, as when a dump is added and then removed. So does a half-collected folder that stays
  still for the whole run.
- A change also goes unseen if it keeps the dump's size, modification time and inode number. A file
  that's removed and written again may get its old number back.

These limit where it can run, and how fast:

- A folder under /dev/shm can't be audited, even through a link, and the run exits with 2.
- A low limit on file size stops every audit. After `ulimit -f 100`, it exits with 101, and wrongly
  blames too many open files.
- Four million entries take about half a minute.

## What's proved, and what's only tested

In short, it's proved that the report and the exit code are right for what the parser returned. That
the parser reads the dumps correctly is only tested.

The proofs start from the options that Stet's library has read, the folder's listings, the parser's
answers and the inventory's bytes. So they wouldn't notice a parser that lost or misread an entry, or
took a damaged dump for a whole one. Here "intact" and "read in full" mean only that the parser reported
no fault, and gave the dump the same version before and after. A run may still crash or run out of
memory, and the proofs rely on the claims of Stet's libraries.

### Checked on every run

Each entry is checked as it arrives from the parser, for a multicast group, a prefix length from 0 to
32, and a unicast or wildcard source. It's proved that no other entry is audited. The parser refuses bad
entries itself, so one that fails this check is a bug in the parser, and stops the run with exit code
101 and no report.

The parser runs in a sandbox that lets it write nothing, and read only the dump folder, its own files,
and the system's programs and libraries, which on Linux include all of /usr. The compiler checks that the
Stet code changes no file, and runs no program but the parser.

### Proved

**Every dump is audited.** Each ROUTER.dump becomes one router, and nothing else does. The router has
just the entries and sets that the parser returned for that file, or none if it was unreadable. The
misnamed dumps are exactly those described above, in the order of their names' bytes.

**The findings are exact.** An entry is flagged exactly when it's a wildcard whose group address is inside
the range. Any other wildcard is wider exactly when its prefix overlaps the range, and it then covers all
of it. A disagreement is found exactly when one member of a set knows a source for a group that isn't
ignored, and another member's intact dump lacks it. It names all the members on each side, and no other
router.

**The report has the findings, and no others.** Each has a line under the right router or set, and each
misnamed dump and router with no dump is named. No name can add a line. Nothing else is printed on
standard output, and nothing at all until the last dump has been parsed.

**The exit code can be trusted.** It's 2 if the audit is incomplete, the inventory is refused, the folder
can't be listed or has no dumps, or the report can't be written. Otherwise it's 1 if there's a flagged
entry, a disagreement or a difference, and 0 if not.

**A folder that's seen to change never passes.** Each dump's version is looked up before the first dump
is read, and again, with a second listing, after the last. A dump that's gone or has another version is
then damaged, one that's new is unreadable, and the rest stay as they were read. So a run exits with 0 or
1 only if the two looks agree.

**An inventory only makes an audit stricter.** It only adds lines to the report, and never lowers the exit
code. The differences are exactly those in the table above, in the order of the routers' dumps' names.
The audit exits with 0 or 1 only if every listed router's dump was read in full, and with 0 only if the
routers and their sets are exactly those listed. An inventory is accepted only if it has an `end`, lists
a router and no line was found to be bad, and it then gives just what was read from its lines.

**The options do only what they say.** The text of `--range` or `--ignore` is read as the network that it
spells, which has to be a multicast one. `--ignore` only drops the disagreements on groups in its block,
and adds its line with the right count. It never changes whether an audit is incomplete.
`--print-inventory` works out exactly the folder's routers and sets, but prints nothing, and exits with 2,
if a dump is damaged, unreadable or misnamed.

### Only tested

- **The parser** and its glue, src/parser.py, are only tested, and so is giving them the right folder.
  That includes noticing a dump that's cut short, has a bad line or a run of zeros, or changes its size or
  modification time while it's being read. Scripts work out the whole report again for 200 small, odd
  networks, and for one of 200,000 entries, with and without an inventory or an ignored block.
- **A dump's version** is its inode, size and modification time. To test that it differs when the dump has
  changed, and only then, the small networks are run again while their dumps are changed in random ways.
- **The check on entries and the sandbox** are tried with a faulty parser, in a copy of the built program.
  That tests that they stop it, and that the check lets valid entries through.
- **An inventory's text** is only tested: how it's split into lines, what each line says, which lines are
  bad, and which names it can hold. Tests also show that a valid one is accepted, that a repeated router
  or a line after `end` is refused, that its lines and addresses follow a dump's rules, and that a printed
  one has the right text and is accepted when it's given back.
- **The order** of routers, sets, disagreements, their members and the lines under a router that differs is
  only tested, and so is listing each just once.
- **The command line** has tests for the default range, `--help`, and the exit code for a wrong or repeated
  option. The messages on standard error are only tested too.

`stet prove --thorough` checks the proofs, and `stet test --thorough --scripts` runs the tests. What's
proved of a whole run is stated in src/main.stet and src/promises.stet.
