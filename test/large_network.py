#!/usr/bin/env python3
"""Runs the built program, $PROGRAM, on a random network, and works out its whole report again.

The optional arguments are the number of routers and the number of entries that each has.
"""

import os
import random
import subprocess
import sys
from ipaddress import IPv4Address, IPv4Network
from pathlib import Path

ROUTERS, ENTRIES = map(int, sys.argv[1:] or (200, 1000))
MEMBERS_PER_SET = 4
SSM_RANGE = IPv4Network("232.128.0.0/9")
rng = random.Random(1)


def address(first, last):
    return IPv4Address(rng.randint(int(IPv4Address(first)), int(IPv4Address(last))))


def random_entry():
    source = "*" if rng.random() < 0.1 else address("1.0.0.0", "223.255.255.255")
    return source, address("232.0.0.0", "233.255.255.255")


Path("dumps").mkdir()
tree_lines, anycast_lines = [], []
for first in range(0, ROUTERS, MEMBERS_PER_SET):
    rp = IPv4Address("10.0.0.1") + first
    entries = [random_entry() for _ in range(ENTRIES)]
    known = {}
    for number in range(first, min(first + MEMBERS_PER_SET, ROUTERS)):
        name = f"r{number:06}"
        kept = [entry for entry in entries if rng.random() > 0.002]
        rng.shuffle(kept)
        table = "".join(f"({source}, {group}) in eth0\n" for source, group in kept)
        Path(f"dumps/{name}.dump").write_text(f"anycast-rp ({rp})\n{table}end\n")

        known[name] = {(group, source) for source, group in kept if source != "*"}
        flagged = [
            f"    (*, {group}/32) at line {line}"
            for line, (source, group) in enumerate(kept, start=2)
            if source == "*" and group in SSM_RANGE
        ]
        if flagged:
            tree_lines += [f"  {name}", *flagged]

    disputed = set.union(*known.values()) - set.intersection(*known.values())
    if disputed:
        anycast_lines.append(f"  {rp}")
    for group, source in sorted(disputed):
        having = ", ".join(name for name in known if (group, source) in known[name])
        lacking = ", ".join(name for name in known if (group, source) not in known[name])
        anycast_lines.append(f"    ({source}, {group}) known to {having}; missing from {lacking}")

expected = [
    f"Routers with shared-tree state in {SSM_RANGE}:",
    *tree_lines,
    "Anycast RP sets whose members disagree:",
    *anycast_lines,
    f"Audited {ROUTERS:,} routers.",
]
command = [os.environ["PROGRAM"], "--range", str(SSM_RANGE), "dumps"]
run = subprocess.run(command, capture_output=True, text=True)
assert (run.returncode, run.stderr) == (1, ""), (run.returncode, run.stderr)
for actual_line, expected_line in zip(run.stdout.splitlines(), expected, strict=True):
    assert actual_line == expected_line, (actual_line, expected_line)
