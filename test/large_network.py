#!/usr/bin/env python3
"""Runs the built program, $PROGRAM, on a random network, and works out its whole report again.

It's then audited with a block of groups ignored, and is checked against its printed inventory, with
half of the routers renamed in that.

The optional arguments are the number of routers and the number of entries that each has.
"""

import os
import random
import subprocess
import sys
from ipaddress import IPv4Address, IPv4Network
from pathlib import Path

ROUTERS, ENTRIES = map(int, sys.argv[1:] or (200, 1000))
MEMBERS_PER_SET = 4
SSM_RANGE = IPv4Network("232.128.0.0/9")
IGNORED = IPv4Network("232.0.0.0/8")  # This has half of the groups, and all of the range.
rng = random.Random(1)


def address(first, last):
    return IPv4Address(rng.randint(int(IPv4Address(first)), int(IPv4Address(last))))


def random_entry():
    source = "*" if rng.random() < 0.1 else address("1.0.0.0", "223.255.255.255")
    return source, address("232.0.0.0", "233.255.255.255")


Path("dumps").mkdir()
tree_lines, anycast_lines, rps = [], [], {}
unignored_lines, ignored_count = [], 0
for first in range(0, ROUTERS, MEMBERS_PER_SET):
    rp = IPv4Address("10.0.0.1") + first
    entries = [random_entry() for _ in range(ENTRIES)]
    known = {}
    for number in range(first, min(first + MEMBERS_PER_SET, ROUTERS)):
        name = f"r{number:06}"
        rps[name] = rp
        kept = [entry for entry in entries if rng.random() > 0.002]
        rng.shuffle(kept)
        table = "".join(f"({source}, {group}) in eth0\n" for source, group in kept)
        Path(f"dumps/{name}.dump").write_text(f"anycast-rp ({rp})\n{table}end\n")

        known[name] = {(group, source) for source, group in kept if source != "*"}
        flagged = [
            f"    (*, {group}/32) at line {line}"
            for line, (source, group) in enumerate(kept, start=2)
            if source == "*" and group in SSM_RANGE
        ]
        if flagged:
            tree_lines += [f"  {name}", *flagged]
        ignored_count += sum(group in IGNORED for _, group in kept) - len(flagged)

    disputed = set.union(*known.values()) - set.intersection(*known.values())
    if disputed:
        anycast_lines.append(f"  {rp}")
    if any(group not in IGNORED for group, _ in disputed):
        unignored_lines.append(f"  {rp}")
    for group, source in sorted(disputed):
        having = ", ".join(name for name in known if (group, source) in known[name])
        lacking = ", ".join(name for name in known if (group, source) not in known[name])
        anycast_lines.append(f"    ({source}, {group}) known to {having}; missing from {lacking}")
        if group not in IGNORED:
            unignored_lines.append(anycast_lines[-1])

opening = [
    f"Routers with shared-tree state in {SSM_RANGE}:",
    *tree_lines,
    "Anycast RP sets whose members disagree:",
]
sections = [*opening, *anycast_lines]
summary = f"Audited {ROUTERS:,} routers."


def check(options, exit_code, expected, warning_count=0):
    command = [os.environ["PROGRAM"], "--range", str(SSM_RANGE), *options, "dumps"]
    run = subprocess.run(command, capture_output=True, text=True)
    warnings = run.stderr.splitlines()
    assert (run.returncode, len(warnings)) == (exit_code, warning_count), (run.returncode, warnings)
    for actual_line, expected_line in zip(run.stdout.splitlines(), expected, strict=True):
        assert actual_line == expected_line, (actual_line, expected_line)


check([], 1, [*sections, summary])

ignored_line = f"Ignored {ignored_count:,} entries in {IGNORED}."
check(["--ignore", str(IGNORED)], 1, [*opening, *unignored_lines, summary, ignored_line])

inventory = [f"router {name} anycast-rp {rp}" for name, rp in rps.items()]
check(["--print-inventory"], 0, [*inventory, "end"])

sections.append("Routers that differ from the inventory:")
missing = []
for at, (name, rp) in list(enumerate(rps.items()))[::2]:
    missing.append(f"{name}b")
    inventory[at] = inventory[at].replace(name, missing[-1])
    sections += [f"  {name}", "    isn't in the inventory", f"    shouldn't be in anycast set {rp}"]
    sections += [f"  {missing[-1]}", "    has no dump", f"    wasn't compared in anycast set {rp}"]

rng.shuffle(inventory)
Path("net.txt").write_text("\n".join([*inventory, "end"]))
last_line = f"The audit is incomplete, since these routers have no dump: {', '.join(missing)}"
check(["--inventory", "net.txt"], 2, [*sections, summary, last_line], len(missing))
