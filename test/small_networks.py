#!/usr/bin/env python3
"""Runs the built program, $PROGRAM, on many small, odd networks, and works out each report again.

Each network is also checked against an inventory that's nearly right, and against the one that the
program prints for it, and is run again with a block of groups ignored.
"""

import sys
from collections import namedtuple

sys.dont_write_bytecode = True

from support.checks import check_audit, check_each_network, check_printing
from support.networks import inventory_path

ExitCodes = namedtuple("ExitCodes", "plain with_inventory all_ignored printing")


def check_network(_rng, network):
    plain = network.plain()
    exit_code = check_audit(plain)
    with_inventory = check_audit(network._replace(ignored=None))
    check_audit(network)
    all_ignored = check_audit(plain._replace(ignored="224.0.0.0/4"))

    printing = check_printing(network)
    if printing.returncode == 0:
        inventory_path(network.folder).write_text(printing.stdout, encoding="utf-8")
        exact = {router.name: router.anycast_rps for router in network.routers}
        assert check_audit(plain._replace(inventory=exact)) == exit_code, network.folder

    return ExitCodes(exit_code, with_inventory, all_ignored, printing.returncode)


def main():
    results = check_each_network(check_network)

    # An inventory has kept and raised each exit code that it can, and has lowered none.
    pairs = {(codes.plain, codes.with_inventory) for codes in results}
    assert pairs == {(0, 0), (0, 1), (0, 2), (1, 1), (1, 2), (2, 2)}, pairs

    # An ignored block has made an audit clean, but has changed no other exit code.
    pairs = {(codes.plain, codes.all_ignored) for codes in results}
    assert pairs == {(0, 0), (1, 0), (1, 1), (2, 2)}, pairs

    printing = {codes.printing for codes in results}
    assert printing == {0, 2}, printing


main()
