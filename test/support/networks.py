"""Draws small, odd networks, and writes their files.

No proof covers the parser or its glue, so these have all that either could lose: each prefix length,
repeated entries, routers in several sets, odd names, damaged dumps and stray files. There are few
addresses and names, so that they often meet.
"""

from collections import namedtuple
from pathlib import Path
from typing import NamedTuple

NAMES = ["a", "a.b", "a-b", "a.dump", "B", ".hidden", "-x", "192.0.2.1", "edge 1", "Zürich"]
RANGES = ["232.0.0.0/8", "224.0.0.0/4", "232.0.0.0/7", "232.255.255.255/32"]
BLOCKS = [*RANGES, "224.0.0.0/5", "224.0.0.0/32", "233.0.0.0/8", "239.255.0.0/16"]
GROUPS = ["224.0.0.0", "231.255.255.255", "232.0.0.0", "232.255.255.255", "233.0.0.0"]
HOSTS = ["1.0.0.0", "9.0.0.1", "10.0.0.1", "223.255.255.255"]  # In order as numbers, but not as text.
BAD_LINES = ["(*, 10.0.0.1)", "(*, 232.0.0.0/33)", "(232.0.0.0, 232.0.0.0)", "(*, 232.0."]

# A stray file's name is a stem and an ending. \udc80 is the byte 0x80, which comes before "ü".
STRAY_STEMS = [*NAMES, "", "A", "Z\udc80", "a\nb"]
STRAY_STEMS += [dots + stem for stem in STRAY_STEMS for dots in [".", ".."]]
STRAY_ENDINGS = [".DUMP", ".dUmP.1", ".dump.gz", ".dump~", ".dumps", ".dum", "dump", ".txt"]

Entry = namedtuple("Entry", "line source group prefix_length")
Router = namedtuple("Router", "name anycast_rps entries fault_count")


class Network(NamedTuple):
    """All that one audit goes by."""

    folder: Path
    routers: list
    first_dumps: list  # The dumps' file names when the run begins, by which the strays are judged.
    strays: set
    ssm_range: str
    inventory: dict | None
    ignored: str | None

    def plain(self):
        return self._replace(inventory=None, ignored=None)


def in_usual_order(names):
    return sorted(names, key=lambda name: f"{name}.dump")


def write_router(rng, folder, name):
    lines, anycast_rps, entries, fault_count = [], [], [], 0
    for line in range(1, rng.randint(1, 14)):
        kind = rng.choices(["entry", "rp", "comment", "bad"], [20, 6, 3, 0.5])[0]
        if kind == "entry":
            source = rng.choice(["*", rng.choice(HOSTS)])
            entry = Entry(line, source, rng.choice(GROUPS), rng.choice([32, rng.randint(0, 32)]))
            entries.append(entry)
            length = "" if entry.prefix_length == 32 else f"/{entry.prefix_length}"
            rest = rng.choice(["", " in eth0", " out eth1,eth2", " in lo0 out eth1", " ! end"])
            lines.append(f"({entry.source}, {entry.group}{length}){rest}")
        elif kind == "rp":
            anycast_rps.append(rng.choice(HOSTS[1:]))
            lines.append(f"anycast-rp ({anycast_rps[-1]})")
        elif kind == "comment":
            lines.append(rng.choice(["", "! (*, 232.0.0.0)"]))
        else:
            fault_count += 1
            lines.append(rng.choice(BAD_LINES))

    if rng.random() < 0.05:
        fault_count += 1
    else:
        lines.append("end")
    (folder / f"{name}.dump").write_bytes(rng.choice(["\n", "\r\n"]).join(lines).encode())
    return Router(name, anycast_rps, entries, fault_count)


def write_strays(rng, folder):
    count = rng.choice([0, 0, 1, 2, 36])
    strays = {rng.choice(STRAY_STEMS) + rng.choice(STRAY_ENDINGS) for _ in range(count)}
    strays.discard("..dump")  # This isn't a stray, but the dump of a router named ".".
    if rng.random() < 0.05:
        strays.add(".dump")
    for name in sorted(strays):
        if rng.random() < 0.2:
            (folder / name).mkdir()
        else:
            (folder / name).write_text("(*, 232.0.0.0)\nend\n")
    return strays


def inventory_path(folder):
    return Path(f"{folder}.txt")


def write_inventory(rng, folder, routers):
    inventory = {router.name: set(router.anycast_rps) for router in routers}
    for name in rng.sample([*NAMES, "A", "end", "a.e"], rng.choice([0, 1, 1, 4])):
        if rng.random() < 0.3:
            inventory.pop(name, None)
        else:
            inventory[name] = set(rng.sample(HOSTS, rng.randint(0, 3)))
    inventory.pop("edge 1", None)  # An inventory can't hold this name, and can't be empty.
    inventory = inventory or {"spare": set()}

    lines = ["", "! router old"]
    for name, sets in inventory.items():
        addresses = ["anycast-rp", *rng.sample(sorted(sets), len(sets))] if sets else []
        words = ["router", name, *addresses, rng.choice(["", "! anycast-rp 1.0.0.0"])]
        lines.append(rng.choice([" ", "\t", "  "]).join(words))
    rng.shuffle(lines)
    text = rng.choice(["\n", "\r\n"]).join([*lines, "end"])
    inventory_path(folder).write_bytes(text.encode())
    return inventory


def write_network(rng, folder):
    """Draws a network, an inventory that's nearly right for it, and a block to ignore."""
    folder.mkdir()
    names = in_usual_order(rng.sample(NAMES, rng.randint(1, 5)))
    routers = [write_router(rng, folder, name) for name in names]
    ssm_range = rng.choice(RANGES)
    strays = write_strays(rng, folder)
    inventory = write_inventory(rng, folder, routers)
    ignored = rng.choice(BLOCKS)
    first_dumps = [f"{name}.dump" for name in names]
    return Network(folder, routers, first_dumps, strays, ssm_range, inventory, ignored)
