// Anycast sets whose members disagree.
import system { FakeDisk, FakeEnv, FakeLog, FakeStdout }
import ../main { run }

with Env = FakeEnv.new(),
  Fs, Disk, FileInfo = FakeDisk.new(),
  Log = FakeLog.new(),
  Stdout, Console = FakeStdout.new()

test "an anycast set whose members disagree is listed" {
  expect run("testdata/example", ["core-1.dump", "core-2.dump"]) == 1
  expect Stdout.out == """
    Routers with shared-tree state in 232.0.0.0/8: none
    Anycast RP sets whose members disagree:
      10.255.0.1
        (192.0.2.10, 239.1.1.1) known to core-1; missing from core-2
    Audited 2 routers.

    """
}
