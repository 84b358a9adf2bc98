// What a dump may hold, and what damages it.
import system { FakeDisk, FakeEnv, FakeLog, FakeStdout }
import ../main { run }

with Env = FakeEnv.new(),
  Fs, Disk, FileInfo = FakeDisk.new(),
  Log = FakeLog.new(),
  Stdout, Console = FakeStdout.new()

test "a damaged dump's good entries are still flagged, and the audit is incomplete" {
  expect run("testdata/dump_format/bad-lines", ["edge-2.dump", "gone.dump"]) == 2
  expect Stdout.out == """
    Routers with shared-tree state in 232.0.0.0/8:
      edge-2
        (*, 232.2.2.2/32) at line 4
    Anycast RP sets whose members disagree: none
    Audited 2 routers.
    The audit is incomplete, since these dumps are damaged or unreadable: edge-2, gone

    """
  expect Log.lines == [
    "ssm-audit: edge-2.dump:1: the group isn't a multicast address",
    "ssm-audit: edge-2.dump:2: the prefix length isn't a number from 0 to 32",
    "ssm-audit: edge-2.dump:3: the source isn't a unicast address",
    "ssm-audit: edge-2.dump:5: expected (SOURCE, GROUP), anycast-rp (ADDRESS) or end",
    "ssm-audit: edge-2.dump: there's no end line, so the dump may have been cut short",
    "ssm-audit: gone.dump: can't be read: No such file or directory",
  ]
}
