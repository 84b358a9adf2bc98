#!/usr/bin/env python3
"""Changes each of the small networks in random ways, while the built program waits after one dump.

The whole report is worked out again, from what each change should do to its router.
changes_between_dumps_cases.py has chosen cases, with their messages.
"""

import os
import sys
from functools import partial
from pathlib import Path

sys.dont_write_bytecode = True

from support.checks import check_audit, check_each_network, check_printing
from support.model import expected_audit
from support.networks import BLOCKS, NAMES, Router, in_usual_order
from support.networks import write_inventory, write_router, write_strays
from support.program_copies import PausingProgram

# What may happen to a dump during an audit. Each of the last three changes alters just one thing.
CHANGES = ["rename over", "rewrite", "remove", "remove and write", "twin", "grow", "touch"]
HARMLESS = ["leave", "read", "chmod", "hard link"]
COLLECTED_AT = (1_700_000_000, 1_700_000_000)


def apply(event, dump, new_dump):
    match event:
        case "add" | "rename over":
            new_dump.replace(dump)
        case "rewrite":
            dump.write_bytes(new_dump.read_bytes())
        case "remove":
            dump.unlink()
        case "remove and write":
            dump.unlink()
            dump.write_bytes(new_dump.read_bytes())
        case "twin":
            new_dump.write_bytes(dump.read_bytes())
            os.utime(new_dump, COLLECTED_AT)
            new_dump.replace(dump)
        case "grow":
            dump.write_bytes(dump.read_bytes() + b"\n")
            os.utime(dump, COLLECTED_AT)
        case "touch":
            os.utime(dump, (1_600_000_000, 1_600_000_000))
        case "read":
            dump.read_bytes()
        case "chmod":
            dump.chmod(0o400)
        case "hard link":
            os.link(dump, f"{new_dump}.link")


def as_audited(event, old, new, paused):
    """What the audit should make of a router, if this happens while the paused one's dump is read."""
    if event in HARMLESS:
        return old
    unreadable = Router(new.name, [], [], 1)
    if event == "add":
        return unreadable

    read = old
    if old is paused:
        if event in ["rewrite", "grow", "touch"]:
            read = unreadable
    elif in_usual_order([old.name, paused.name])[0] == paused.name:
        if event == "remove":
            read = unreadable
        elif event in ["rename over", "rewrite", "remove and write"]:
            read = new
    return read._replace(fault_count=read.fault_count + 1)


def check_network(program, rng, network):
    """Returns the exit codes of a plain audit, with the folder left alone and with it changed."""
    folder, routers = network.folder, network.routers
    staging = Path(f"{folder}-new")
    staging.mkdir()
    old = {router.name: router for router in routers}
    events = {name: rng.choice(CHANGES if rng.random() < 0.4 else HARMLESS) for name in old}
    events |= {name: "add" for name in NAMES if name not in old and rng.random() < 0.05}
    new = {name: write_router(rng, staging, name) for name in in_usual_order(events)}
    paused = rng.choice(routers)
    for name in old:
        os.utime(folder / f"{name}.dump", COLLECTED_AT)

    def change():
        for name, event in events.items():
            apply(event, folder / f"{name}.dump", staging / f"{name}.dump")

        # Other files are judged by the names that the run began with, so these make no difference.
        write_strays(rng, staging)
        for stray in staging.iterdir():
            if not stray.name.endswith(".dump") and not (folder / stray.name).exists():
                stray.rename(folder / stray.name)

    def runner(arguments):
        return program.run(arguments, folder / f"{paused.name}.dump", change)

    audited = [as_audited(events[name], old.get(name), new[name], paused) for name in new]
    changed = network.plain()._replace(routers=audited)
    if rng.random() < 0.2:
        check_printing(changed, runner)
    else:
        inventory = rng.choice([None, write_inventory(rng, folder, audited)])
        ignored = rng.choice([None, rng.choice(BLOCKS)])
        check_audit(changed._replace(inventory=inventory, ignored=ignored), runner)
    return expected_audit(network.plain())[0], expected_audit(changed)[0]


def main():
    pairs = set(check_each_network(partial(check_network, PausingProgram())))

    # A change has made each kind of audit incomplete, and what's harmless has left each as it was.
    assert pairs == {(0, 0), (0, 2), (1, 1), (1, 2), (2, 2)}, pairs


main()
