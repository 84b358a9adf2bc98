#!/usr/bin/env python3
"""Runs a copy of the built program, $PROGRAM, whose parser does whatever a test tells it to.

The real parser never returns a bad entry, and nor may a fake in a Stet test, so only this reaches
the guard in src/parser.stet. In the copy, each dump is a Python expression for the parser's answer.
"""

import os
import subprocess
import sys
import tempfile
import unittest
from ipaddress import IPv4Address
from pathlib import Path

sys.dont_write_bytecode = True

from support.program_copies import copy_program

FAULTY_PARSE = """
import os

def parse(file):
    return eval(file.read())
"""
PROGRAM = copy_program("faulty", FAULTY_PARSE)


def address(text):
    return int(IPv4Address(text))


def route(source=None, group=address("232.1.1.1"), prefix_length=32):
    return f"Route(1, {source}, {group}, {prefix_length})"


def dump(*routes, faults=""):
    return f"Dump([], [{', '.join(routes)}], [{faults}])"


class FaultyParserTest(unittest.TestCase):
    def setUp(self):
        self.home = Path(self.enterContext(tempfile.TemporaryDirectory(dir=".")))
        (self.home / "dumps").mkdir()

        # This is read first, and has a finding, so there's always something to report.
        (self.home / "dumps/a.dump").write_text(dump(route()))

    def audit(self, answer, *options):
        (self.home / "dumps/b.dump").write_text(answer)
        command = [PROGRAM, *options, "dumps"]
        return subprocess.run(command, cwd=self.home, capture_output=True, text=True, timeout=60)

    def test_entries_at_the_ends_of_each_range_are_accepted(self):
        lowest = route(address("1.0.0.0"), address("224.0.0.0"), 0)
        highest = route(address("223.255.255.255"), address("239.255.255.255"), 32)
        run = self.audit(dump(lowest, highest, route(prefix_length=0)))
        self.assertEqual((run.returncode, run.stderr), (1, ""))
        self.assertIn("  b\n    (*, 232.1.1.1/0) at line 1\n", run.stdout)

    def test_a_bad_entry_stops_the_run_with_nothing_reported(self):
        for bad in [
            route(group=address("223.255.255.255")),
            route(group=address("240.0.0.0")),
            route(source=address("192.0.2.9"), group=address("10.1.1.1")),
            route(prefix_length=33),
            route(prefix_length=-1),
            route(source=address("0.0.0.0")),
            route(source=address("0.255.255.255")),
            route(source=address("224.0.0.0")),
            route(source=address("255.255.255.255")),
        ]:
            for answer in [
                dump(bad, route()),
                dump(route(), bad),
                dump(bad, faults="Fault(None, 'cut short')"),
            ]:
                with self.subTest(answer=answer):
                    run = self.audit(answer)
                    self.assertEqual((run.returncode, run.stdout), (101, ""))
                    self.assertIn("Ensures at src/parser.stet", run.stderr)

    def test_a_number_that_is_too_large_is_not_wrapped_into_a_valid_one(self):
        for bad in [
            route(group=address("232.1.1.1") + 2**32),
            route(group=address("232.1.1.1") - 2**32),
            route(source=address("192.0.2.9") + 2**32),
            route(prefix_length=2**64),
        ]:
            with self.subTest(bad=bad):
                run = self.audit(dump(bad))
                self.assertEqual((run.returncode, run.stdout), (101, ""))

    def test_a_parser_that_breaks_stops_the_run_with_nothing_reported(self):
        for answer in ["1 / 0", "None", "os._exit(0)"]:
            with self.subTest(answer=answer):
                run = self.audit(answer)
                self.assertEqual((run.returncode, run.stdout), (101, ""))

    def assert_denied(self, action, *options):
        run = self.audit(f"({action}, {dump()})[1]", *options)
        self.assertEqual(
            (run.returncode, run.stderr),
            (2, "ssm-audit: b.dump: can't be read: Permission denied\n"),
        )

    def test_the_parser_can_change_no_file(self):
        for action in [
            "open('dumps/a.dump', 'w')",
            "open('dumps/new', 'x')",
            "open('new', 'x')",
            "os.remove('dumps/a.dump')",
            "os.rename('dumps/a.dump', 'dumps/new')",
            "os.mkdir('dumps/new')",
        ]:
            with self.subTest(action=action):
                self.assert_denied(action)
                self.assertEqual(os.listdir(self.home), ["dumps"])
                self.assertEqual(sorted(os.listdir(self.home / "dumps")), ["a.dump", "b.dump"])
                self.assertEqual((self.home / "dumps/a.dump").read_text(), dump(route()))

    def test_the_parser_can_read_no_other_folder(self):
        # This one's path is also on the command line, but as the range.
        (self.home / "232.0.0.0/8").mkdir(parents=True)
        (self.home / "232.0.0.0/8/private").touch()
        (self.home / "private").touch()
        for action in ["open('private')", "os.listdir('.')", "open('232.0.0.0/8/private')"]:
            with self.subTest(action=action):
                self.assert_denied(action, "--range", "232.0.0.0/8")

    def test_the_parser_can_read_neither_the_inventory_nor_its_folder(self):
        (self.home / "plans").mkdir()
        (self.home / "plans/net.txt").write_text("router a\nrouter b\nend\n")
        for action in ["open('plans/net.txt')", "os.listdir('plans')"]:
            with self.subTest(action=action):
                self.assert_denied(action, "--inventory", "plans/net.txt")


unittest.main()
