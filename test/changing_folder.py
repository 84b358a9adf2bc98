#!/usr/bin/env python3
"""Changes a folder while the built program is reading core-1z.dump, between core-1 and core-2."""

import sys
import tempfile
import unittest
from pathlib import Path

sys.dont_write_bytecode = True

from program_copies import PausingProgram

PROGRAM = PausingProgram()
NO_TREES = "Routers with shared-tree state in 232.0.0.0/8: none"
NO_SETS = "Anycast RP sets whose members disagree: none"
INCOMPLETE = "The audit is incomplete, since these dumps are damaged or unreadable"


def member(source):
    return f"anycast-rp (10.255.0.1)\n({source}, 239.1.1.1)\nend\n"


class ChangingFolderTest(unittest.TestCase):
    def setUp(self):
        self.folder = Path(self.enterContext(tempfile.TemporaryDirectory(dir=".")), "dumps")
        self.folder.mkdir()
        self.save("core-1z", "end\n")

    def save(self, router, table):
        (self.folder / ".new").write_text(table)
        (self.folder / ".new").replace(self.folder / f"{router}.dump")

    def collect(self, first_source, second_source):
        self.save("core-1", member(first_source))
        self.save("core-2", member(second_source))

    def audit(self, change, *options):
        run = PROGRAM.run([*options, self.folder], self.folder / "core-1z.dump", change)
        return run.returncode, run.stdout.splitlines(), run.stderr.splitlines()

    def assert_both_members_changed(self, outcome):
        report = [NO_TREES, NO_SETS, "Audited 3 routers.", f"{INCOMPLETE}: core-1, core-2"]
        warnings = [f"ssm-audit: core-{n}.dump: changed during the audit" for n in (1, 2)]
        self.assertEqual(outcome, (2, report, warnings))

    def test_members_that_disagree_before_and_after_do_not_pass(self):
        self.collect("192.0.2.1", "192.0.2.2")
        self.assert_both_members_changed(self.audit(lambda: self.collect("192.0.2.2", "192.0.2.1")))

    def test_members_that_agree_before_and_after_are_not_said_to_disagree(self):
        self.collect("192.0.2.1", "192.0.2.1")
        self.assert_both_members_changed(self.audit(lambda: self.collect("192.0.2.2", "192.0.2.2")))

    def test_a_dump_that_is_added_is_unreadable(self):
        outcome = self.audit(lambda: self.save("edge-1", "(*, 232.1.1.1)\nend\n"))
        report = [NO_TREES, NO_SETS, "Audited 2 routers.", f"{INCOMPLETE}: edge-1"]
        warning = "ssm-audit: edge-1.dump: can't be read: It was added during the audit"
        self.assertEqual(outcome, (2, report, [warning]))


unittest.main()
