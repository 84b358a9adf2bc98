#!/usr/bin/env python3
"""Changes a folder while the built program waits after core-1z.dump, between core-1 and core-2.

These are chosen cases, with their messages, and those that changes_between_dumps_random.py doesn't
draw: links, odd dates, and a folder that's swapped or removed.
"""

import os
import shutil
import sys
import tempfile
import unittest
from pathlib import Path

sys.dont_write_bytecode = True

from support.program_copies import PausingProgram

PROGRAM = PausingProgram()
NO_TREES = "Routers with shared-tree state in 232.0.0.0/8: none"
NO_SETS = "Anycast RP sets whose members disagree: none"
INCOMPLETE = "The audit is incomplete, since these dumps are damaged or unreadable"


def member(source):
    return f"anycast-rp (10.255.0.1)\n({source}, 239.1.1.1)\nend\n"


class ChangesBetweenDumpsTest(unittest.TestCase):
    def setUp(self):
        self.folder = Path(self.enterContext(tempfile.TemporaryDirectory(dir=".")), "dumps")
        self.folder.mkdir()
        self.save("core-1z", "end\n")

    def save(self, router, table):
        (self.folder / ".new").write_text(table)
        (self.folder / ".new").replace(self.folder / f"{router}.dump")

    def collect(self, first_source, second_source):
        self.save("core-1", member(first_source))
        self.save("core-2", member(second_source))

    def audit(self, change, *options):
        run = PROGRAM.run([*options, self.folder], self.folder / "core-1z.dump", change)
        return run.returncode, run.stdout.splitlines(), run.stderr.splitlines()

    def assert_both_members_changed(self, outcome):
        report = [NO_TREES, NO_SETS, "Audited 3 routers.", f"{INCOMPLETE}: core-1, core-2"]
        warnings = [f"ssm-audit: core-{n}.dump: changed during the audit" for n in (1, 2)]
        self.assertEqual(outcome, (2, report, warnings))

    def test_members_that_disagree_before_and_after_do_not_pass(self):
        self.collect("192.0.2.1", "192.0.2.2")
        self.assert_both_members_changed(self.audit(lambda: self.collect("192.0.2.2", "192.0.2.1")))

    def test_members_that_agree_before_and_after_are_not_said_to_disagree(self):
        self.collect("192.0.2.1", "192.0.2.1")
        self.assert_both_members_changed(self.audit(lambda: self.collect("192.0.2.2", "192.0.2.2")))

    def test_a_dump_that_is_added_is_unreadable(self):
        outcome = self.audit(lambda: self.save("edge-1", "(*, 232.1.1.1)\nend\n"))
        report = [NO_TREES, NO_SETS, "Audited 2 routers.", f"{INCOMPLETE}: edge-1"]
        warning = "ssm-audit: edge-1.dump: can't be read: It was added during the audit"
        self.assertEqual(outcome, (2, report, [warning]))

    def test_a_changed_dump_is_still_audited(self):
        self.save("core-1", "(*, 232.1.1.1)\nend\n")
        exit_code, report, _ = self.audit(lambda: self.save("core-1", "end\n"))
        self.assertEqual(exit_code, 2)
        self.assertEqual(report[1:3], ["  core-1", "    (*, 232.1.1.1/32) at line 1"])

    def test_no_inventory_is_printed(self):
        exit_code, printed, warnings = self.audit(lambda: self.save("a", ""), "--print-inventory")
        self.assertEqual((exit_code, printed), (2, []))
        self.assertRegex(warnings[-1], "no inventory was printed, .* damaged or unreadable: a$")

    def test_a_link_is_judged_by_the_file_that_it_leads_to(self):
        table = self.folder / ".table"
        for target in [".table", "../dumps/.table", table.resolve()]:
            with self.subTest(target=target):
                table.write_text("end\n")
                (self.folder / "core-1.dump").unlink(missing_ok=True)
                (self.folder / "core-1.dump").symlink_to(target)
                self.assertEqual(self.audit(lambda: None)[0], 0)
                exit_code, report, _ = self.audit(lambda: table.write_text("end\n\n"))
                self.assertEqual((exit_code, report[-1]), (2, f"{INCOMPLETE}: core-1"))

    def test_a_change_is_seen_whatever_the_name_or_the_date(self):
        self.save("a\udcff", "end\n")
        far_future = (15_000_000_000, 15_000_000_000)
        exit_code, report, _ = self.audit(lambda: os.utime(self.folder / "a\udcff.dump", far_future))
        self.assertEqual((exit_code, report[-1]), (2, f"{INCOMPLETE}: a\ufffd"))

    def test_every_dump_has_changed_if_the_folder_is_swapped_or_removed(self):
        def swap():
            shutil.copytree(self.folder.rename(self.folder.with_name("old")), self.folder)

        self.save("core-1", "end\n")
        for change in [swap, lambda: shutil.rmtree(self.folder)]:
            exit_code, report, _ = self.audit(change)
            self.assertEqual((exit_code, report[-1]), (2, f"{INCOMPLETE}: core-1, core-1z"))


unittest.main()
