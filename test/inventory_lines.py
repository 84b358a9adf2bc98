#!/usr/bin/env python3
"""Checks that the built program, $PROGRAM, has a dump's rules for an inventory's lines and addresses.

Dumps are read in Python and inventories in Stet, so nothing else keeps the two the same.
"""

import itertools
import os
import re
import subprocess
import sys
from pathlib import Path

sys.dont_write_bytecode = True
sys.path.insert(0, str(Path(__file__).resolve().parent.parent / "legacy"))

import route_dump

ODD_CHARACTERS = "\0\t\v\f\r\x1c\x1d\x1e\x1f !x\x85\xa0\u180e\u2003\u2028\u2029\u3000\ufeff"
ODD = [b"", b"\x85", b"\xe2\x80", *(character.encode() for character in ODD_CHARACTERS)]
OCTETS = [b"", b"0", b"00", b"01", b"1", b"+1", b"0x1", b"223", b"224", b"255", b"256", b"1/32"]

# Each case is the same line for a dump and for an inventory, where NAME stands for a new name.
cases = []
for a, b, c in itertools.product(ODD, repeat=3):
    cases.append((a + b + c,) * 2)
    for before, after in [(a + b, c), (a, b + c), (b"", a + b"!" + b + c)]:
        bodies = b"anycast-rp (10.0.0.1)", b"router NAME anycast-rp 10.0.0.1"
        cases.append(tuple(before + body + after for body in bodies))
for count in range(1, 5):
    for octets in itertools.product(OCTETS, repeat=count):
        address = b".".join(octets)
        cases.append((b"anycast-rp (%s)" % address, b"router NAME anycast-rp " + address))

dump = route_dump.parse([b"! The first line", *(line for line, _ in cases), b"end"])
lines = [line.replace(b"NAME", b"r%d" % number) for number, (_, line) in enumerate(cases)]
Path("net.txt").write_bytes(b"\n".join([b"! The first line", *lines, b"end"]))
Path("dumps").mkdir()
Path("dumps/a.dump").write_text("end\n")

command = [os.environ["PROGRAM"], "--inventory", "net.txt", "dumps"]
run = subprocess.run(command, capture_output=True, text=True)
assert (run.returncode, run.stdout) == (2, ""), (run.returncode, run.stdout)

refused = {int(number) for number in re.findall(r"net\.txt:(\d+): ", run.stderr)}
differing = sorted(refused ^ {fault.line for fault in dump.faults})
assert not differing, [lines[number - 2] for number in differing[:20]]
assert 1000 < len(refused) < len(cases) - 1000, len(refused)
