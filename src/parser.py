"""The Python side of parser.stet."""

import os
import stat

import route_dump
from stet import Dump, Entry, Fault, Source, Unreadable

# In a name that isn't UTF-8, Stet writes each stray byte b as U+10FE00 + b, and Python as U+DC00 + b.
STRAY_BYTES = {0x10FE00 + byte: 0xDC00 + byte for byte in range(0x80, 0x100)}


def to_entry(route):
    source = Source.wildcard if route.source is None else Source.host(route.source)
    return Entry(source, route.group, route.prefix_length, route.line)


def path_of(folder, file_name):
    return os.path.join(folder, file_name).translate(STRAY_BYTES).encode("utf-8", "surrogateescape")


def version_of(file):
    # The inode's own change time won't do, since a new mode or hard link moves it, and is harmless.
    status = os.stat(file)
    return f"{status.st_dev} {status.st_ino} {status.st_size} {status.st_mtime_ns}"


def version_or_error(path):
    try:
        return version_of(path)
    except OSError as error:
        # While this lasts, the dump can't be parsed either.
        return error.strerror


def versions(folder, file_names):
    return [version_or_error(path_of(folder, file_name)) for file_name in file_names]


def parse(folder, file_name):
    path = path_of(folder, file_name)
    try:
        # Opening a named pipe would wait forever.
        if not stat.S_ISREG(os.stat(path).st_mode):
            raise Unreadable("Not a regular file")
        with open(path, "rb") as file:
            opened = version_of(file.fileno())
            dump = route_dump.parse(file)

            # The start of one table and the rest of another can look like a whole dump.
            if version_of(file.fileno()) != opened:
                raise Unreadable("It changed while it was being read")
    except OSError as error:
        raise Unreadable(error.strerror) from None

    return Dump(
        dump.anycast_rps,
        [to_entry(route) for route in dump.routes],
        [Fault(fault.line, fault.reason) for fault in dump.faults],
    )
