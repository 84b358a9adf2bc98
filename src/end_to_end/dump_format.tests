// What a dump may hold, and what damages it.
import system { FakeDisk, FakeEnv, FakeLog, FakeStdout }
import ../main { run }

with Env = FakeEnv.new(),
  Fs, Disk, FileInfo = FakeDisk.new(),
  Log = FakeLog.new(),
  Stdout, Console = FakeStdout.new()

test "a damaged dump's good entries are still flagged, and the audit is incomplete" {
  expect run("testdata/dump_format/bad-lines", ["edge-2.dump", "gone.dump"]) == 2
  expect Stdout.out == """
    Routers with shared-tree state in 232.0.0.0/8:
      edge-2
        (*, 232.2.2.2/32) at line 4
    Anycast RP sets whose members disagree: none
    Audited 2 routers.
    The audit is incomplete, since these dumps are damaged or unreadable: edge-2, gone

    """
  expect Log.lines == [
    "ssm-audit: edge-2.dump:1: the group isn't a multicast address",
    "ssm-audit: edge-2.dump:2: the prefix length isn't a number from 0 to 32",
    "ssm-audit: edge-2.dump:3: the source isn't a unicast address",
    "ssm-audit: edge-2.dump:5: expected (SOURCE, GROUP), anycast-rp (ADDRESS) or end",
    "ssm-audit: edge-2.dump: there's no end line, so the dump may have been cut short",
    "ssm-audit: gone.dump: can't be read: No such file or directory",
  ]
}

test "a byte-order mark, CR LF, a last comment or no last line end leaves a dump intact" {
  expect run("testdata/dump_format/saved-on-windows", ["a.dump", "b.dump"]) == 0
  expect Stdout.out == """
    Routers with shared-tree state in 232.0.0.0/8: none
    Anycast RP sets whose members disagree: none
    Audited 2 routers.

    """
}

test "a dump is damaged by a line after its end, a lone CR, a bad number or being empty" {
  names = ["a.dump", "b.dump", "c.dump", "d.dump"]
  expect run("testdata/dump_format/four-kinds-of-damage", names) == 2
  expect Stdout.out == """
    Routers with shared-tree state in 232.0.0.0/8:
      a
        (*, 232.1.1.1/32) at line 1
      c
        (*, 232.6.6.6/32) at line 3
    Anycast RP sets whose members disagree: none
    Audited 4 routers.
    The audit is incomplete, since these dumps are damaged or unreadable: a, b, c, d

    """
  expect Log.lines == [
    "ssm-audit: a.dump:3: this comes after the end line",
    "ssm-audit: b.dump:1: this has a line break that isn't LF or CR LF",
    "ssm-audit: c.dump:1: the group isn't an IPv4 address",
    "ssm-audit: c.dump:2: the prefix length isn't a number from 0 to 32",
    "ssm-audit: d.dump: there's no end line, so the dump may have been cut short",
  ]
}
