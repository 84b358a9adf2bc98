#!/usr/bin/env python3
"""Runs the built program, $PROGRAM, on many small, odd networks, and works out each report again.

No proof covers the parser or its glue, so these have all that either could lose: each prefix length,
repeated entries, routers in several sets, odd names, damaged dumps and stray files. There are few
addresses and names, so that they often meet. Each network is also checked against an inventory that's
nearly right, and against the one that the program prints for it, and is run again with a block of
groups ignored. Last, it's run while its folder is changed.
"""

import os
import random
import re
import subprocess
import sys
from collections import namedtuple
from concurrent.futures import ThreadPoolExecutor
from ipaddress import IPv4Address, IPv4Network
from pathlib import Path

sys.dont_write_bytecode = True

from program_copies import PausingProgram

PAUSING_PROGRAM = PausingProgram()
NETWORKS = 200
NAMES = ["a", "a.b", "a-b", "a.dump", "B", ".hidden", "-x", "192.0.2.1", "edge 1", "Zürich"]
RANGES = ["232.0.0.0/8", "224.0.0.0/4", "232.0.0.0/7", "232.255.255.255/32"]
BLOCKS = [*RANGES, "224.0.0.0/5", "224.0.0.0/32", "233.0.0.0/8", "239.255.0.0/16"]
GROUPS = ["224.0.0.0", "231.255.255.255", "232.0.0.0", "232.255.255.255", "233.0.0.0"]
HOSTS = ["1.0.0.0", "9.0.0.1", "10.0.0.1", "223.255.255.255"]  # In order as numbers, but not as text.
BAD_LINES = ["(*, 10.0.0.1)", "(*, 232.0.0.0/33)", "(232.0.0.0, 232.0.0.0)", "(*, 232.0."]

# A stray file's name is a stem and an ending. \udc80 is the byte 0x80, which comes before "ü".
STRAY_STEMS = [*NAMES, "", "A", "Z\udc80", "a\nb"]
STRAY_STEMS += [dots + stem for stem in STRAY_STEMS for dots in [".", ".."]]
STRAY_ENDINGS = [".DUMP", ".dUmP.1", ".dump.gz", ".dump~", ".dumps", ".dum", "dump", ".txt"]

# What may happen to a dump during an audit. Each of the last three changes alters just one thing.
CHANGES = ["rename over", "rewrite", "remove", "remove and write", "twin", "grow", "touch"]
HARMLESS = ["leave", "read", "chmod", "hard link"]
COLLECTED_AT = (1_700_000_000, 1_700_000_000)

Entry = namedtuple("Entry", "line source group prefix_length")
Router = namedtuple("Router", "name anycast_rps entries fault_count")
Skipped = namedtuple("Skipped", "misnamed warning_count")


def write_router(rng, folder, name):
    lines, anycast_rps, entries, fault_count = [], [], [], 0
    for line in range(1, rng.randint(1, 14)):
        kind = rng.choices(["entry", "rp", "comment", "bad"], [20, 6, 3, 0.5])[0]
        if kind == "entry":
            source = rng.choice(["*", rng.choice(HOSTS)])
            entry = Entry(line, source, rng.choice(GROUPS), rng.choice([32, rng.randint(0, 32)]))
            entries.append(entry)
            length = "" if entry.prefix_length == 32 else f"/{entry.prefix_length}"
            rest = rng.choice(["", " in eth0", " out eth1,eth2", " in lo0 out eth1", " ! end"])
            lines.append(f"({entry.source}, {entry.group}{length}){rest}")
        elif kind == "rp":
            anycast_rps.append(rng.choice(HOSTS[1:]))
            lines.append(f"anycast-rp ({anycast_rps[-1]})")
        elif kind == "comment":
            lines.append(rng.choice(["", "! (*, 232.0.0.0)"]))
        else:
            fault_count += 1
            lines.append(rng.choice(BAD_LINES))

    if rng.random() < 0.05:
        fault_count += 1
    else:
        lines.append("end")
    (folder / f"{name}.dump").write_bytes(rng.choice(["\n", "\r\n"]).join(lines).encode())
    return Router(name, anycast_rps, entries, fault_count)


def write_strays(rng, folder):
    count = rng.choice([0, 0, 1, 2, 36])
    strays = {rng.choice(STRAY_STEMS) + rng.choice(STRAY_ENDINGS) for _ in range(count)}
    strays.discard("..dump")  # This isn't a stray, but the dump of a router named ".".
    if rng.random() < 0.05:
        strays.add(".dump")
    for name in sorted(strays):
        if rng.random() < 0.2:
            (folder / name).mkdir()
        else:
            (folder / name).write_text("(*, 232.0.0.0)\nend\n")
    return strays


def skipped_files(routers, strays):
    copies = tuple(f"{dot}{router.name}.dump" for router in routers for dot in ["", "."])
    misnamed = [name for name in strays if ".dump" in name.lower() and not name.startswith(copies)]
    shown = [re.sub("[\n\udc80]", "\ufffd", name) for name in sorted(misnamed, key=os.fsencode)]
    return Skipped(shown, sum(name in misnamed or not name.startswith(".") for name in strays))


def is_flagged(entry, ssm_range):
    return IPv4Address(entry.group) in IPv4Network(ssm_range)


def is_wider(entry, ssm_range):
    prefix = IPv4Network((entry.group, entry.prefix_length), strict=False)
    return not is_flagged(entry, ssm_range) and prefix.supernet_of(IPv4Network(ssm_range))


def without_ignored(router, ssm_range, block):
    def is_kept(entry):
        if entry.source == "*" and (is_flagged(entry, ssm_range) or is_wider(entry, ssm_range)):
            return True
        return IPv4Address(entry.group) not in IPv4Network(block)

    return router._replace(entries=[entry for entry in router.entries if is_kept(entry)])


def entry_count(routers):
    return sum(len(router.entries) for router in routers)


def shared_tree_lines(routers, ssm_range, is_listed):
    for router in routers:
        lines = [
            f"    (*, {entry.group}/{entry.prefix_length}) at line {entry.line}"
            for entry in router.entries
            if entry.source == "*" and is_listed(entry, ssm_range)
        ]
        if lines:
            yield from [f"  {router.name}", *lines]


def disagreement_lines(members):
    for group in GROUPS:
        for source in HOSTS:
            having = [
                member.name
                for member in members
                if any((entry.source, entry.group) == (source, group) for entry in member.entries)
            ]
            lacking = [
                member.name
                for member in members
                if member.name not in having and member.fault_count == 0
            ]
            if having and lacking:
                sides = f"known to {', '.join(having)}; missing from {', '.join(lacking)}"
                yield f"    ({source}, {group}) {sides}"


def anycast_lines(routers):
    for rp in HOSTS:
        members = [router for router in routers if rp in router.anycast_rps]
        if lines := list(disagreement_lines(members)):
            yield from [f"  {rp}", *lines]


def write_inventory(rng, path, routers):
    inventory = {router.name: set(router.anycast_rps) for router in routers}
    for name in rng.sample([*NAMES, "A", "end", "a.e"], rng.choice([0, 1, 1, 4])):
        if rng.random() < 0.3:
            inventory.pop(name, None)
        else:
            inventory[name] = set(rng.sample(HOSTS, rng.randint(0, 3)))
    inventory.pop("edge 1", None)  # An inventory can't hold this name, and can't be empty.
    inventory = inventory or {"spare": set()}

    lines = ["", "! router old"]
    for name, sets in inventory.items():
        addresses = ["anycast-rp", *rng.sample(sorted(sets), len(sets))] if sets else []
        words = ["router", name, *addresses, rng.choice(["", "! anycast-rp 1.0.0.0"])]
        lines.append(rng.choice([" ", "\t", "  "]).join(words))
    rng.shuffle(lines)
    path.write_bytes(rng.choice(["\n", "\r\n"]).join([*lines, "end"]).encode())
    return inventory


def in_usual_order(names):
    return sorted(names, key=lambda name: f"{name}.dump")


def findings(router, given):
    """The router is None if it has no dump, and its given sets are None if it isn't listed."""
    if router is None:
        yield "has no dump"
    if given is None:
        yield "isn't in the inventory"
    for rp in HOSTS:
        is_given = given is not None and rp in given
        if router is None:
            if is_given:
                yield f"wasn't compared in anycast set {rp}"
        elif is_given and rp not in router.anycast_rps and router.fault_count == 0:
            yield f"should be in anycast set {rp}"
        elif rp in router.anycast_rps and not is_given:
            yield f"shouldn't be in anycast set {rp}"


def difference_lines(routers, inventory):
    dumped = {router.name: router for router in routers}
    for name in in_usual_order({*dumped, *inventory}):
        if lines := [f"    {line}" for line in findings(dumped.get(name), inventory.get(name))]:
            yield from [f"  {name}", *lines]


def missing_routers(routers, inventory):
    return in_usual_order(set(inventory or ()) - {router.name for router in routers})


def section(title, lines):
    return [f"{title}:", *lines] if lines else [f"{title}: none"]


def expected_outcome(routers, skipped, ssm_range, inventory, block):
    if block:
        kept = [without_ignored(router, ssm_range, block) for router in routers]
        ignored_count = entry_count(routers) - entry_count(kept)
        routers = kept
    trees = list(shared_tree_lines(routers, ssm_range, is_flagged))
    wider = list(shared_tree_lines(routers, ssm_range, is_wider))
    sets = list(anycast_lines(routers))
    differences = list(difference_lines(routers, inventory)) if inventory else []
    lines = [
        *section(f"Routers with shared-tree state in {ssm_range}", trees),
        *([f"Routers with a wider shared tree that covers {ssm_range}:", *wider] if wider else []),
        *section("Anycast RP sets whose members disagree", sets),
        *(section("Routers that differ from the inventory", differences) if inventory else []),
        "Audited 1 router." if len(routers) == 1 else f"Audited {len(routers)} routers.",
    ]
    if block:
        noun = "entry" if ignored_count == 1 else "entries"
        lines.append(f"Ignored {ignored_count} {noun} in {block}.")
    if damaged := ", ".join(router.name for router in routers if router.fault_count):
        warning = "The audit is incomplete, since these dumps are damaged or unreadable"
        lines.append(f"{warning}: {damaged}")
    if misnamed := ", ".join(skipped.misnamed):
        warning = "The audit is incomplete, since these files look like dumps but were skipped"
        lines.append(f"{warning}: {misnamed}")
    if missing := ", ".join(missing_routers(routers, inventory)):
        lines.append(f"The audit is incomplete, since these routers have no dump: {missing}")
    is_incomplete = damaged or misnamed or missing
    return (2 if is_incomplete else 1 if trees or sets or differences else 0), lines


def expected_printing(routers, audit_exit_code):
    if audit_exit_code == 2 or any(" " in router.name for router in routers):
        return 2, []
    lines = []
    for router in routers:
        sets = [rp for rp in HOSTS if rp in router.anycast_rps]
        lines.append(" ".join(["router", router.name, *(["anycast-rp", *sets] if sets else [])]))
    return 0, [*lines, "end"]


def run_still(arguments):
    command = [os.environ["PROGRAM"], *arguments]
    return subprocess.run(command, capture_output=True, encoding="utf-8")


def check_audit(folder, routers, skipped, ssm_range, inventory=None, block=None, runner=run_still):
    options = ["--inventory", f"{folder}.txt"] if inventory else []
    run = runner(["--range", ssm_range, *options, *(["--ignore", block] if block else []), folder])
    actual = run.returncode, run.stdout.splitlines()
    expected = expected_outcome(routers, skipped, ssm_range, inventory, block)
    assert actual == expected, (folder, actual, expected)
    fault_count = sum(router.fault_count for router in routers)
    missing_count = len(missing_routers(routers, inventory))
    warnings = run.stderr.splitlines()
    assert len(warnings) == fault_count + skipped.warning_count + missing_count, (folder, warnings)
    for router in routers:
        assert not router.fault_count or f"ssm-audit: {router.name}.dump:" in run.stderr, folder
    return run.returncode


def check_printing(folder, routers, ssm_range, audit_exit_code, runner=run_still):
    printing = runner(["--range", ssm_range, "--print-inventory", folder])
    actual = printing.returncode, printing.stdout.splitlines()
    assert actual == expected_printing(routers, audit_exit_code), (folder, actual)
    return printing


def apply(event, dump, new_dump):
    match event:
        case "add" | "rename over":
            new_dump.replace(dump)
        case "rewrite":
            dump.write_bytes(new_dump.read_bytes())
        case "remove":
            dump.unlink()
        case "remove and write":
            dump.unlink()
            dump.write_bytes(new_dump.read_bytes())
        case "twin":
            new_dump.write_bytes(dump.read_bytes())
            os.utime(new_dump, COLLECTED_AT)
            new_dump.replace(dump)
        case "grow":
            dump.write_bytes(dump.read_bytes() + b"\n")
            os.utime(dump, COLLECTED_AT)
        case "touch":
            os.utime(dump, (1_600_000_000, 1_600_000_000))
        case "read":
            dump.read_bytes()
        case "chmod":
            dump.chmod(0o400)
        case "hard link":
            os.link(dump, f"{new_dump}.link")


def as_audited(event, old, new, paused):
    """What the audit should make of a router, if this happens while the paused one's dump is read."""
    if event in HARMLESS:
        return old
    unreadable = Router(new.name, [], [], 1)
    if event == "add":
        return unreadable

    read = old
    if old is paused:
        if event in ["rewrite", "grow", "touch"]:
            read = unreadable
    elif in_usual_order([old.name, paused.name])[0] == paused.name:
        if event == "remove":
            read = unreadable
        elif event in ["rename over", "rewrite", "remove and write"]:
            read = new
    return read._replace(fault_count=read.fault_count + 1)


def check_changing(rng, folder, routers, skipped, ssm_range):
    staging = Path(f"{folder}-new")
    staging.mkdir()
    old = {router.name: router for router in routers}
    events = {name: rng.choice(CHANGES if rng.random() < 0.4 else HARMLESS) for name in old}
    events |= {name: "add" for name in NAMES if name not in old and rng.random() < 0.05}
    new = {name: write_router(rng, staging, name) for name in in_usual_order(events)}
    paused = rng.choice(routers)
    for name in old:
        os.utime(folder / f"{name}.dump", COLLECTED_AT)

    def change():
        for name, event in events.items():
            apply(event, folder / f"{name}.dump", staging / f"{name}.dump")

        # Other files are judged by the names that the run began with, so these make no difference.
        write_strays(rng, staging)
        for stray in staging.iterdir():
            if not stray.name.endswith(".dump") and not (folder / stray.name).exists():
                stray.rename(folder / stray.name)

    def runner(arguments):
        return PAUSING_PROGRAM.run(arguments, folder / f"{paused.name}.dump", change)

    audited = [as_audited(events[name], old.get(name), new[name], paused) for name in new]
    exit_code, _ = expected_outcome(audited, skipped, ssm_range, None, None)
    if rng.random() < 0.2:
        check_printing(folder, audited, ssm_range, exit_code, runner)
    else:
        inventory = rng.choice([None, write_inventory(rng, Path(f"{folder}.txt"), audited)])
        block = rng.choice([None, rng.choice(BLOCKS)])
        check_audit(folder, audited, skipped, ssm_range, inventory, block, runner)
    return exit_code


exit_codes, ignoring_exit_codes, printing_exit_codes = set(), set(), set()
changing_exit_codes = set()


def check_network(seed):
    rng = random.Random(seed)
    folder = Path(f"network-{seed}")
    folder.mkdir()
    names = in_usual_order(rng.sample(NAMES, rng.randint(1, 5)))
    routers = [write_router(rng, folder, name) for name in names]
    ssm_range = rng.choice(RANGES)
    skipped = skipped_files(routers, write_strays(rng, folder))
    inventory = write_inventory(rng, Path(f"{folder}.txt"), routers)

    exit_code = check_audit(folder, routers, skipped, ssm_range)
    exit_codes.add((exit_code, check_audit(folder, routers, skipped, ssm_range, inventory)))

    check_audit(folder, routers, skipped, ssm_range, inventory, block=rng.choice(BLOCKS))
    with_all_ignored = check_audit(folder, routers, skipped, ssm_range, block="224.0.0.0/4")
    ignoring_exit_codes.add((exit_code, with_all_ignored))

    printing = check_printing(folder, routers, ssm_range, exit_code)
    printing_exit_codes.add(printing.returncode)
    if printing.returncode == 0:
        Path(f"{folder}.txt").write_text(printing.stdout, encoding="utf-8")
        exact = {router.name: router.anycast_rps for router in routers}
        assert check_audit(folder, routers, skipped, ssm_range, exact) == exit_code, folder

    changing_exit_codes.add((exit_code, check_changing(rng, folder, routers, skipped, ssm_range)))


# Most of the time goes on starting the program, so several networks are checked at once.
with ThreadPoolExecutor(4) as pool:
    list(pool.map(check_network, range(NETWORKS)))

# An inventory has kept and raised each exit code that it can, and has lowered none.
assert exit_codes == {(0, 0), (0, 1), (0, 2), (1, 1), (1, 2), (2, 2)}, exit_codes
assert printing_exit_codes == {0, 2}, printing_exit_codes

# An ignored block has made an audit clean, but has changed no other exit code.
assert ignoring_exit_codes == {(0, 0), (1, 0), (1, 1), (2, 2)}, ignoring_exit_codes

# A change has made each kind of audit incomplete, and what's harmless has left each as it was.
assert changing_exit_codes == {(0, 0), (0, 2), (1, 1), (1, 2), (2, 2)}, changing_exit_codes
