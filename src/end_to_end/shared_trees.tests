// Flagged and wider entries, and `--range`.
import system { FakeDisk, FakeEnv, FakeLog, FakeStdout }
import ../main { run }

with Env = FakeEnv.new(),
  Fs, Disk, FileInfo = FakeDisk.new(),
  Log = FakeLog.new(),
  Stdout, Console = FakeStdout.new()

test "a router with shared-tree state in the range is listed" {
  expect run("testdata/example", ["core-1.dump", "edge-1.dump"]) == 1
  expect Stdout.out == """
    Routers with shared-tree state in 232.0.0.0/8:
      edge-1
        (*, 232.1.1.1/32) at line 1
        (*, 232.7.0.0/16) at line 3
    Anycast RP sets whose members disagree: none
    Audited 2 routers.

    """
}

test "the range can be chosen" {
  expect run("testdata/example", ["core-1.dump", "edge-1.dump"], ["--range", "239.0.0.0/8"]) == 1
  expect Stdout.out == """
    Routers with shared-tree state in 239.0.0.0/8:
      core-1
        (*, 239.1.1.1/32) at line 3
      edge-1
        (*, 239.1.1.1/32) at line 4
    Anycast RP sets whose members disagree: none
    Audited 2 routers.

    """
}

test "a range that isn't multicast, or a second one, is refused" {
  expect run("testdata/example", ["core-1.dump"], ["--range", "10.0.0.0/8"]) == 2
  expect run("testdata/example", [], ["--range", "232.0.0.0/8", "--range", "239.0.0.0/8"]) == 2
  expect Stdout.out == ""
}

test "a range with no prefix length is refused" {
  expect run("testdata/example", ["edge-1.dump"], ["--range", "232.0.0.0"]) == 2
  expect Stdout.out == ""
  expect Log.lines
    == ["ssm-audit: --range must be a multicast network, such as 232.0.0.0/8 (see --help)"]
}

test "a wider shared tree is listed, and leaves the audit clean" {
  expect run("testdata/shared_trees/only-wider", ["edge-1.dump"], ["--range", "232.1.0.0/16"]) == 0
  expect Stdout.out == """
    Routers with shared-tree state in 232.1.0.0/16: none
    Routers with a wider shared tree that covers 232.1.0.0/16:
      edge-1
        (*, 232.0.0.0/8) at line 1
    Anycast RP sets whose members disagree: none
    Audited 1 router.

    """
}

test "a wildcard whose prefix meets the range is flagged or wider, but not both" {
  expect run("testdata/shared_trees/flagged-or-wider", ["edge-1.dump", "edge-2.dump"]) == 1
  expect Stdout.out == """
    Routers with shared-tree state in 232.0.0.0/8:
      edge-1
        (*, 232.0.0.0/5) at line 3
    Routers with a wider shared tree that covers 232.0.0.0/8:
      edge-1
        (*, 233.9.9.9/7) at line 1
        (*, 231.255.255.255/4) at line 5
        (*, 239.1.1.1/0) at line 7
    Anycast RP sets whose members disagree: none
    Audited 2 routers.

    """
}

test "a damaged dump's wider entries are listed, each time that they're repeated" {
  expect run(
    "testdata/shared_trees/wider-in-damaged-dump",
    ["a.dump", "b.dump"],
    ["--range", "232.1.1.1/32"],
  ) == 2
  expect Stdout.out == """
    Routers with shared-tree state in 232.1.1.1/32: none
    Routers with a wider shared tree that covers 232.1.1.1/32:
      a
        (*, 232.1.1.0/31) at line 2
        (*, 232.1.1.0/31) at line 5
      b
        (*, 232.1.1.2/30) at line 3
    Anycast RP sets whose members disagree:
      10.255.0.1
        (192.0.2.9, 239.1.1.1) known to a; missing from b
    Audited 2 routers.
    The audit is incomplete, since these dumps are damaged or unreadable: a

    """
}

test "a wildcard is flagged up to the range's edges, however it's spaced or repeated" {
  expect run("testdata/shared_trees/range-edges", ["edge-1.lon.dump"]) == 1
  expect Stdout.out == """
    Routers with shared-tree state in 232.0.0.0/8:
      edge-1.lon
        (*, 232.255.255.255/32) at line 3
        (*, 232.0.0.0/24) at line 6
        (*, 232.255.255.255/32) at line 8
    Anycast RP sets whose members disagree: none
    Audited 1 router.

    """
}
