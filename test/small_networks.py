#!/usr/bin/env python3
"""Runs the built program, $PROGRAM, on many small, odd networks, and works out each report again.

No proof covers the parser or its glue, so these have all that either could lose: each prefix length,
repeated entries, routers in several sets, odd names, damaged dumps and stray files. There are few
addresses and names, so that they often meet.
"""

import os
import random
import re
import subprocess
from collections import namedtuple
from ipaddress import IPv4Address, IPv4Network
from pathlib import Path

NETWORKS = 200
NAMES = ["a", "a.b", "a-b", "a.dump", "B", ".hidden", "-x", "192.0.2.1", "edge 1", "Zürich"]
RANGES = ["232.0.0.0/8", "224.0.0.0/4", "232.0.0.0/7", "232.255.255.255/32"]
GROUPS = ["224.0.0.0", "231.255.255.255", "232.0.0.0", "232.255.255.255", "233.0.0.0"]
HOSTS = ["1.0.0.0", "9.0.0.1", "10.0.0.1", "223.255.255.255"]  # In order as numbers, but not as text.
BAD_LINES = ["(*, 10.0.0.1)", "(*, 232.0.0.0/33)", "(232.0.0.0, 232.0.0.0)", "(*, 232.0."]

# A stray file's name is a stem and an ending. \udc80 is the byte 0x80, which comes before "ü".
STRAY_STEMS = [*NAMES, "", "A", "Z\udc80", "a\nb"]
STRAY_ENDINGS = [".DUMP", ".dUmP.1", ".dump.gz", ".dump~", ".dumps", ".dum", "dump", ".txt"]

Entry = namedtuple("Entry", "line source group prefix_length")
Router = namedtuple("Router", "name anycast_rps entries fault_count")


def write_router(rng, folder, name):
    lines, anycast_rps, entries, fault_count = [], [], [], 0
    for line in range(1, rng.randint(1, 14)):
        kind = rng.choices(["entry", "rp", "comment", "bad"], [20, 6, 3, 0.5])[0]
        if kind == "entry":
            source = rng.choice(["*", rng.choice(HOSTS)])
            entry = Entry(line, source, rng.choice(GROUPS), rng.choice([32, rng.randint(0, 32)]))
            entries.append(entry)
            length = "" if entry.prefix_length == 32 else f"/{entry.prefix_length}"
            rest = rng.choice(["", " in eth0", " out eth1,eth2", " in lo0 out eth1", " ! end"])
            lines.append(f"({entry.source}, {entry.group}{length}){rest}")
        elif kind == "rp":
            anycast_rps.append(rng.choice(HOSTS[1:]))
            lines.append(f"anycast-rp ({anycast_rps[-1]})")
        elif kind == "comment":
            lines.append(rng.choice(["", "! (*, 232.0.0.0)"]))
        else:
            fault_count += 1
            lines.append(rng.choice(BAD_LINES))

    if rng.random() < 0.05:
        fault_count += 1
    else:
        lines.append("end")
    (folder / f"{name}.dump").write_bytes(rng.choice(["\n", "\r\n"]).join(lines).encode())
    return Router(name, anycast_rps, entries, fault_count)


def write_strays(rng, folder):
    count = rng.choice([0, 0, 1, 2, 12])
    strays = {rng.choice(STRAY_STEMS) + rng.choice(STRAY_ENDINGS) for _ in range(count)}
    for name in sorted(strays):
        if rng.random() < 0.2:
            (folder / name).mkdir()
        else:
            (folder / name).write_text("(*, 232.0.0.0)\nend\n")
    return strays


def misnamed_dumps(routers, strays):
    dumps = tuple(f"{router.name}.dump" for router in routers)
    for name in sorted(strays, key=os.fsencode):
        if not name.startswith(".") and ".dump" in name.lower() and not name.startswith(dumps):
            yield re.sub("[\n\udc80]", "\ufffd", name)


def is_flagged(entry, ssm_range):
    return IPv4Address(entry.group) in IPv4Network(ssm_range)


def is_wider(entry, ssm_range):
    prefix = IPv4Network((entry.group, entry.prefix_length), strict=False)
    return not is_flagged(entry, ssm_range) and prefix.supernet_of(IPv4Network(ssm_range))


def shared_tree_lines(routers, ssm_range, is_listed):
    for router in routers:
        lines = [
            f"    (*, {entry.group}/{entry.prefix_length}) at line {entry.line}"
            for entry in router.entries
            if entry.source == "*" and is_listed(entry, ssm_range)
        ]
        if lines:
            yield from [f"  {router.name}", *lines]


def disagreement_lines(members):
    for group in GROUPS:
        for source in HOSTS:
            having = [
                member.name
                for member in members
                if any((entry.source, entry.group) == (source, group) for entry in member.entries)
            ]
            lacking = [
                member.name
                for member in members
                if member.name not in having and member.fault_count == 0
            ]
            if having and lacking:
                sides = f"known to {', '.join(having)}; missing from {', '.join(lacking)}"
                yield f"    ({source}, {group}) {sides}"


def anycast_lines(routers):
    for rp in HOSTS:
        members = [router for router in routers if rp in router.anycast_rps]
        if lines := list(disagreement_lines(members)):
            yield from [f"  {rp}", *lines]


def section(title, lines):
    return [f"{title}:", *lines] if lines else [f"{title}: none"]


def expected_outcome(routers, strays, ssm_range):
    trees = list(shared_tree_lines(routers, ssm_range, is_flagged))
    wider = list(shared_tree_lines(routers, ssm_range, is_wider))
    sets = list(anycast_lines(routers))
    lines = [
        *section(f"Routers with shared-tree state in {ssm_range}", trees),
        *([f"Routers with a wider shared tree that covers {ssm_range}:", *wider] if wider else []),
        *section("Anycast RP sets whose members disagree", sets),
        "Audited 1 router." if len(routers) == 1 else f"Audited {len(routers)} routers.",
    ]
    if damaged := ", ".join(router.name for router in routers if router.fault_count):
        warning = "The audit is incomplete, since these dumps are damaged or unreadable"
        lines.append(f"{warning}: {damaged}")
    if misnamed := ", ".join(misnamed_dumps(routers, strays)):
        warning = "The audit is incomplete, since these files look like dumps but were skipped"
        lines.append(f"{warning}: {misnamed}")
    return (2 if damaged or misnamed else 1 if trees or sets else 0), lines


exit_codes = set()
for seed in range(NETWORKS):
    rng = random.Random(seed)
    folder = Path(f"network-{seed}")
    folder.mkdir()
    names = sorted(rng.sample(NAMES, rng.randint(1, 5)), key=lambda name: f"{name}.dump")
    routers = [write_router(rng, folder, name) for name in names]
    ssm_range = rng.choice(RANGES)
    strays = write_strays(rng, folder)

    command = [os.environ["PROGRAM"], "--range", ssm_range, folder]
    run = subprocess.run(command, capture_output=True, encoding="utf-8")
    actual = run.returncode, run.stdout.splitlines()
    expected = expected_outcome(routers, strays, ssm_range)
    assert actual == expected, (seed, actual, expected)
    fault_count = sum(router.fault_count for router in routers)
    skipped_count = sum(not name.startswith(".") for name in strays)
    assert len(run.stderr.splitlines()) == fault_count + skipped_count, (seed, run.stderr)
    exit_codes.add(run.returncode)

assert exit_codes == {0, 1, 2}, exit_codes
