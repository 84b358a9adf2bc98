// Anycast sets whose members disagree.
import system { FakeDisk, FakeEnv, FakeLog, FakeStdout }
import ../main { run }

with Env = FakeEnv.new(),
  Fs, Disk, FileInfo = FakeDisk.new(),
  Log = FakeLog.new(),
  Stdout, Console = FakeStdout.new()

test "an anycast set whose members disagree is listed" {
  expect run("testdata/example", ["core-1.dump", "core-2.dump"]) == 1
  expect Stdout.out == """
    Routers with shared-tree state in 232.0.0.0/8: none
    Anycast RP sets whose members disagree:
      10.255.0.1
        (192.0.2.10, 239.1.1.1) known to core-1; missing from core-2
    Audited 2 routers.

    """
}

test "sets are in the order of their addresses, and disagreements by group and then source" {
  names = ["a.dump", "b.dump", "c.dump", "d.dump"]
  expect run("testdata/anycast/two-sets", names) == 1
  expect Stdout.out == """
    Routers with shared-tree state in 232.0.0.0/8: none
    Anycast RP sets whose members disagree:
      10.255.0.9
        (192.0.2.10, 232.1.1.1) known to a; missing from d
      10.255.0.10
        (192.0.2.9, 239.1.1.1) known to a, b; missing from c
        (192.0.2.10, 239.1.1.1) known to a; missing from b, c
    Audited 4 routers.

    """
}

test "members are compared by a group's address alone" {
  expect run("testdata/anycast/prefix-lengths", ["a.dump", "b.dump"]) == 1
  expect Stdout.out == """
    Routers with shared-tree state in 232.0.0.0/8: none
    Anycast RP sets whose members disagree:
      10.255.0.1
        (192.0.2.1, 239.2.2.0) known to a; missing from b
        (192.0.2.1, 239.2.2.7) known to b; missing from a
    Audited 2 routers.

    """
}
