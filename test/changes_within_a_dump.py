#!/usr/bin/env python3
"""Changes a dump between two of its lines, while the glue, src/parser.py, is reading it.

The changes_between_dumps scripts only pause the built program once a dump's last line has been read,
so their changes can't splice two tables into one. These can. They call the glue directly, to choose
the line, and to compare all that it returns with the tables that the router really had.
"""

import contextlib
import itertools
import os
import sys
import tempfile
import types
import unittest
from collections import namedtuple
from pathlib import Path
from unittest import mock


class Unreadable(Exception):
    pass


# This stands in for the module that `stet build` writes.
sys.modules["stet"] = types.SimpleNamespace(
    Dump=namedtuple("Dump", "anycast_rps entries faults"),
    Entry=namedtuple("Entry", "source group prefix_length line"),
    Fault=namedtuple("Fault", "line reason"),
    Source=types.SimpleNamespace(wildcard=None, host=int),
    Unreadable=Unreadable,
)
sys.dont_write_bytecode = True
PROJECT = Path(__file__).resolve().parent.parent
sys.path[:0] = [str(PROJECT / "src"), str(PROJECT / "legacy")]

import parser as glue
import route_dump

# The lines are of one length, so the start of one table and the rest of another have no bad line.
# There are too many to be read at once.
WILDCARD = b"(*, 232.1.1.1)".ljust(255) + b"\n"
OTHERS = [b"(192.0.2.9, 239.1.%d.%d)" % divmod(n, 256) for n in range(2000)]
OTHER_LINES = b"".join(line.ljust(255) + b"\n" for line in OTHERS)
OLD = OTHER_LINES + WILDCARD + b"end\n"
NEW = WILDCARD + OTHER_LINES + b"end\n"
LONGER = WILDCARD + NEW


def rewrite(path, contents):
    path.write_bytes(contents)


def write_in_place(path, contents):
    with path.open("r+b") as file:
        file.write(contents)


def rename_over(path, contents):
    path.with_suffix(".new").write_bytes(contents)
    path.with_suffix(".new").replace(path)


def remove_and_write(path, contents):
    path.unlink()
    path.write_bytes(contents)


class ChangesWithinADumpTest(unittest.TestCase):
    def setUp(self):
        self.folder = self.enterContext(tempfile.TemporaryDirectory(dir="."))
        self.path = Path(self.folder, "a.dump")

    def parse(self, contents, change=None, at_line=None):
        self.path.write_bytes(contents)
        os.utime(self.path, (1_700_000_000, 1_700_000_000))  # It was collected some time ago.

        def lines_of(file):
            for number, line in enumerate(file, start=1):
                if number == at_line:
                    change(self.path)
                yield line

        real_parse = route_dump.parse
        with mock.patch.object(route_dump, "parse", lambda file: real_parse(lines_of(file))):
            return glue.parse(self.folder, self.path.name)

    def test_a_dump_that_is_collected_again_while_it_is_read_is_unreadable(self):
        with self.assertRaisesRegex(Unreadable, "It changed while it was being read"):
            self.parse(OLD, lambda path: rewrite(path, NEW), at_line=1000)

    def test_what_is_returned_is_a_table_that_the_router_really_had(self):
        for contents, write, at_line in itertools.product(
            [NEW, LONGER, NEW[: len(NEW) // 2], b"end\n"],
            [rewrite, write_in_place, rename_over, remove_and_write],
            [1, 500, 1500, 2002],
        ):
            with self.subTest(size=len(contents), write=write.__name__, at_line=at_line):
                real_tables = [self.parse(OLD), self.parse(contents)]
                with contextlib.suppress(Unreadable):
                    dump = self.parse(OLD, lambda path: write(path, contents), at_line)
                    self.assertTrue(dump in real_tables)

    def test_a_dump_whose_own_bytes_are_left_alone_is_read_in_full(self):
        for change in [
            lambda path: rename_over(path, NEW),
            lambda path: remove_and_write(path, NEW),
            lambda path: path.chmod(0o600),
            Path.read_bytes,
        ]:
            self.assertTrue(self.parse(OLD, change, at_line=1000) == self.parse(OLD))


unittest.main()
