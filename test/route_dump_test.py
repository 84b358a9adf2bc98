#!/usr/bin/env python3
"""Tests the Python parser by itself."""

import io
import itertools
import re
import sys
import unittest
from ipaddress import IPv4Address
from pathlib import Path

sys.dont_write_bytecode = True
sys.path.insert(0, str(Path(__file__).resolve().parent.parent / "legacy"))

from route_dump import Dump, Fault, Route, parse

SAMPLE = b"""! Every part of the format
anycast-rp (10.255.0.12)

(*, 232.1.1.0/24) in eth0 out eth1,eth2
  ( 192.0.2.19 ,239.1.1.11 ) out eth1  ! A comment needn't be UTF-8: \xff
end
"""
SAMPLE_DUMP = Dump(
    [0x0AFF000C], [Route(4, None, 0xE8010100, 24), Route(5, 0xC0000213, 0xEF01010B, 32)], []
)

# Each kind of line, with each part that the audit ignores, comes before a line that it needs.
FULL_TABLE = [
    b"! A comment",
    b"anycast-rp (10.255.0.12) ! Another",
    b"(*, 232.1.1.1) in eth0",
    b"(192.0.2.19, 239.1.1.11) in eth0 out eth1,eth2",
    b"(*, 232.1.1.2) out eth1 ! A third",
    b"(*, 232.1.1.3)",
    b"end ! The last",
]

# All that an editor, a terminal or Python shows as the end of a line.
LINE_BREAKS = [
    *(b"\n", b"\r\n", b"\r\r\n", b"\n\r"),
    *(character.encode() for character in "\r\v\f\x1c\x1d\x1e\x85\u2028\u2029"),
]
SYNTAX = "expected (SOURCE, GROUP), anycast-rp (ADDRESS) or end"
PREFIX_LENGTH = "the prefix length isn't a number from 0 to 32"
ZERO_BYTE = "this has a zero byte, so part of the dump may have been lost"
LINE_BREAK = "this has a line break that isn't LF or CR LF"


def parse_bytes(contents):
    return parse(io.BytesIO(contents))


class ParserTest(unittest.TestCase):
    def test_every_part_of_the_format(self):
        self.assertEqual(parse_bytes(SAMPLE), SAMPLE_DUMP)

    def test_a_dump_saved_on_windows(self):
        self.assertEqual(parse_bytes(b"\xef\xbb\xbf" + SAMPLE.replace(b"\n", b"\r\n")), SAMPLE_DUMP)

    def test_a_stray_cr_or_form_feed_at_either_end_of_a_line_is_harmless(self):
        for line_break in [b"\r\r\n", b"\n\r", b"\n\f"]:
            self.assertEqual(parse_bytes(SAMPLE.replace(b"\n", line_break)), SAMPLE_DUMP)

    def test_the_ends_of_each_range(self):
        self.assertEqual(
            parse_bytes(b"(1.0.0.0, 224.0.0.0/0)\n(223.255.255.255, 239.255.255.255/32)\nend"),
            Dump([], [Route(1, 0x01000000, 0xE0000000, 0), Route(2, 0xDFFFFFFF, 0xEFFFFFFF, 32)], []),
        )

    def test_a_bad_line_is_refused_and_the_next_is_read(self):
        for line, reason in [
            (b"(*, 223.255.255.255)", "the group isn't a multicast address"),
            (b"(*, 240.0.0.0)", "the group isn't a multicast address"),
            (b"(*, *)", "the group isn't an IPv4 address"),
            (b"(*, 232.1.1)", "the group isn't an IPv4 address"),
            (b"(*, 232.1.1.1.1)", "the group isn't an IPv4 address"),
            (b"(*, 232.1.1.256)", "the group isn't an IPv4 address"),
            (b"(*, 232.01.1.1)", "the group isn't an IPv4 address"),
            (b"(*, ff3e::1)", "the group isn't an IPv4 address"),
            (b"(*, 232.1.1.1/33)", PREFIX_LENGTH),
            (b"(*, 232.1.1.1/-1)", PREFIX_LENGTH),
            (b"(*, 232.1.1.1/)", PREFIX_LENGTH),
            (b"(*, 232.1.1.1/" + b"9" * 10_000 + b")", PREFIX_LENGTH),
            (b"(0.0.0.0, 232.1.1.1)", "the source isn't a unicast address"),
            (b"(0.255.255.255, 232.1.1.1)", "the source isn't a unicast address"),
            (b"(224.0.0.0, 232.1.1.1)", "the source isn't a unicast address"),
            (b"(255.255.255.255, 232.1.1.1)", "the source isn't a unicast address"),
            (b"(\xff, 232.1.1.1)", "the source isn't an IPv4 address"),
            (b"anycast-rp (232.1.1.1)", "the rendezvous point isn't a unicast address"),
            (b"anycast-rp 10.0.0.1", SYNTAX),
            (b"(*, 232.1.1.1) in", SYNTAX),
            # Two entries that have run together mustn't pass for one.
            (b"(*, 232.1.1.1) in eth0(*,232.1.1.2)", SYNTAX),
            (b"! A comment\r(*, 232.1.1.1)", LINE_BREAK),
            (b"(*, 232.1.1.1) in et\0h0", ZERO_BYTE),
        ]:
            with self.subTest(line=line[:40]):
                self.assertEqual(
                    parse_bytes(line + b"\n(*, 232.0.0.1)\nend\n"),
                    Dump([], [Route(2, None, 0xE8000001, 32)], [Fault(1, reason)]),
                )

    def test_nothing_is_read_after_the_end(self):
        self.assertEqual(
            parse_bytes(b"end\n! fine\n(*, 232.0.0.1)\n"),
            Dump([], [], [Fault(3, "this comes after the end line")]),
        )

    def test_a_dump_that_is_cut_short_is_noticed_and_invents_nothing(self):
        for size in range(len(SAMPLE) - 1):
            with self.subTest(size=size):
                dump = parse_bytes(SAMPLE[:size])
                self.assertIsNone(dump.faults[-1].line)
                self.assertLessEqual(set(dump.routes), set(SAMPLE_DUMP.routes))
                self.assertLessEqual(set(dump.anycast_rps), set(SAMPLE_DUMP.anycast_rps))

    def assert_whole_or_damaged(self, contents):
        """A dump that has no faults has all that FULL_TABLE has."""
        whole, dump = parse(FULL_TABLE), parse_bytes(contents)
        self.assertEqual((len(whole.anycast_rps), len(whole.routes), whole.faults), (1, 4, []))
        if not dump.faults:
            self.assertEqual(dump, whole, contents)

    def test_no_mix_of_line_breaks_loses_a_line_unnoticed(self):
        for usual, odd, at in itertools.product(LINE_BREAKS, LINE_BREAKS, range(len(FULL_TABLE))):
            lines = [line + (odd if i == at else usual) for i, line in enumerate(FULL_TABLE)]
            self.assert_whole_or_damaged(b"".join(lines))

    def test_no_run_of_zeros_loses_a_line_unnoticed(self):
        table = b"\n".join(FULL_TABLE)
        for start, end in itertools.combinations(range(len(table) + 1), 2):
            self.assert_whole_or_damaged(table[:start] + bytes(end - start) + table[end:])

    def test_no_wrong_byte_makes_a_line_vanish_or_lets_a_bad_entry_through(self):
        table = SAMPLE.removesuffix(b"end\n")
        for at, byte in itertools.product(range(len(table)), range(256)):
            damaged = table[:at] + bytes([byte]) + table[at + 1 :]
            dump = parse_bytes(damaged + b"\nend\n")

            # Each line that isn't blank or a comment is an entry, a rendezvous point or a fault. So
            # is a comment that has a zero byte, or goes on after a line break.
            lines = [
                line
                for line in damaged.split(b"\n")
                if line.lstrip()[:1] not in (b"", b"!")
                or re.search(rb"\0|!.*[\r\v\f\x1c-\x1e].*\S", line)
            ]
            found = len(dump.routes) + len(dump.anycast_rps) + len(dump.faults)
            self.assertEqual(found, len(lines), damaged)

            # A bad entry would stop the whole audit, where it should only damage this dump.
            for route in dump.routes:
                self.assertTrue(IPv4Address(route.group).is_multicast, damaged)
                self.assertIn(route.prefix_length, range(33), damaged)
                self.assertTrue(route.source is None or 2**24 <= route.source < 224 << 24, damaged)


unittest.main()
