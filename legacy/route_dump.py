"""Parses the operators' route-table dumps. README.md describes the format.

This module stands alone, and uses only the standard library. An address is an IPv4 address as one
number.
"""

import re
from collections import namedtuple

# The source is None for the wildcard.
Route = namedtuple("Route", "line source group prefix_length")

# The line is None if the fault is in the dump as a whole. A reason never quotes the dump.
Fault = namedtuple("Fault", "line reason")

Dump = namedtuple("Dump", "anycast_rps routes faults")

# Each address is followed by punctuation, so a line that's cut short can't name another address.
ANYCAST_RP = re.compile(rb"anycast-rp \s* \( \s* ([^\s()]+) \s* \)", re.VERBOSE)
ROUTE = re.compile(
    rb"""\( \s* (?P<source> [^\s,()]+ ) \s* ,
            \s* (?P<group> [^\s/()]+ ) (?: / (?P<prefix_length> [^\s()]* ) )? \s* \)
         (?: \s+ in \s+ [^\s()]+ )?
         (?: \s+ out \s+ [^\s()]+ )?""",
    re.VERBOSE,
)

# Leading zeros are refused, since some tools read them as octal.
OCTETS = {b"%d" % number: number for number in range(256)}
PREFIX_LENGTHS = {b"%d" % number: number for number in range(33)}

BYTE_ORDER_MARK = b"\xef\xbb\xbf"


class BadLine(Exception):
    pass


def parse_address(text, role):
    try:
        a, b, c, d = text.split(b".")
        return OCTETS[a] << 24 | OCTETS[b] << 16 | OCTETS[c] << 8 | OCTETS[d]
    except (KeyError, ValueError):
        raise BadLine(f"the {role} isn't an IPv4 address") from None


def parse_unicast(text, role):
    address = parse_address(text, role)
    if not 1 <= address >> 24 <= 223:
        raise BadLine(f"the {role} isn't a unicast address")
    return address


def parse_route(line, match):
    source_text, group_text, length_text = match.groups(default=b"32")
    source = None if source_text == b"*" else parse_unicast(source_text, "source")
    group = parse_address(group_text, "group")
    if not 224 <= group >> 24 <= 239:
        raise BadLine("the group isn't a multicast address")
    if length_text not in PREFIX_LENGTHS:
        raise BadLine("the prefix length isn't a number from 0 to 32")
    return Route(line, source, group, PREFIX_LENGTHS[length_text])


def without_comment(line):
    """Refuses a line that may be several, whose comment or interfaces could hide the others."""
    if b"\0" in line:
        raise BadLine("this has a zero byte, so part of the dump may have been lost")
    if len(line.decode(errors="replace").strip().splitlines()) > 1:
        raise BadLine("this has a line break that isn't LF or CR LF")
    return line.partition(b"!")[0].strip()


def parse(lines):
    """Returns the Dump in these lines of bytes. A bad line becomes a Fault, and parsing goes on."""
    dump = Dump([], [], [])
    has_ended = False
    for number, line in enumerate(lines, start=1):
        if number == 1:
            line = line.removeprefix(BYTE_ORDER_MARK)

        try:
            text = without_comment(line)
            if not text:
                continue
            elif has_ended:
                raise BadLine("this comes after the end line")
            elif match := ROUTE.fullmatch(text):
                dump.routes.append(parse_route(number, match))
            elif match := ANYCAST_RP.fullmatch(text):
                dump.anycast_rps.append(parse_unicast(match[1], "rendezvous point"))
            elif text == b"end":
                has_ended = True
            else:
                raise BadLine("expected (SOURCE, GROUP), anycast-rp (ADDRESS) or end")
        except BadLine as error:
            dump.faults.append(Fault(number, str(error)))

    if not has_ended:
        dump.faults.append(Fault(None, "there's no end line, so the dump may have been cut short"))
    return dump
