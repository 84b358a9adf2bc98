"""Makes copies of the built program, $PROGRAM, whose parser a test can steer."""

import errno
import os
import shutil
import subprocess
import time
from pathlib import Path

PAUSING_PARSE = """
import os

parse_without_pause = parse

def parse(file):
    dump = parse_without_pause(file)
    folder, file_name = os.path.split(file.name)
    pipe = os.path.join(folder, b"." + file_name + b".pause")
    if os.path.exists(pipe):
        with open(pipe) as waiting:
            waiting.read()
    return dump
"""


def copy_program(folder, addition):
    """Returns the path of a copy that has this code at the end of legacy/route_dump.py."""
    program = Path(folder, Path(os.environ["PROGRAM"]).name).resolve()
    shutil.copytree(f"{os.environ['PROGRAM']}.foreign", f"{program}.foreign", symlinks=True)
    shutil.copy(os.environ["PROGRAM"], program)
    [parser] = program.parent.rglob("route_dump.py")
    parser.write_text(parser.read_text() + addition)
    for compiled in parser.parent.rglob("route_dump.*.pyc"):
        compiled.unlink()
    return program


def open_once_read(pipe, process):
    while process.poll() is None:
        try:
            return open(os.open(pipe, os.O_WRONLY | os.O_NONBLOCK), "wb")
        except OSError as error:
            if error.errno != errno.ENXIO:
                raise
        time.sleep(0.005)
    raise AssertionError(f"the program ended without a pause: {process.communicate()}")


class PausingProgram:
    """A copy that waits at the end of one dump, so that a test can choose when the folder changes."""

    def __init__(self):
        self.path = copy_program("pausing", PAUSING_PARSE)

    def run(self, arguments, dump, change):
        """Calls `change` while the dump at this path is being read."""
        pipe = dump.with_name(f".{dump.name}.pause")  # The audit takes this for a spare copy.
        os.mkfifo(pipe)
        output = {"stdout": subprocess.PIPE, "stderr": subprocess.PIPE, "encoding": "utf-8"}
        with subprocess.Popen([self.path, *arguments], **output) as process:
            with open_once_read(pipe, process):
                pipe.unlink()
                change()
            stdout, stderr = process.communicate()
        return subprocess.CompletedProcess(arguments, process.returncode, stdout, stderr)
