// Audits with `--ignore`.
import system { FakeDisk, FakeEnv, FakeLog, FakeStdout }
import ../main { run }

with Env = FakeEnv.new(),
  Fs, Disk, FileInfo = FakeDisk.new(),
  Log = FakeLog.new(),
  Stdout, Console = FakeStdout.new()

test "members that disagree only in the ignored block leave the audit clean" {
  names = ["core-1.dump", "core-2.dump", "edge-1.dump"]
  expect run("testdata/ignore/site-local", names, ["--ignore", "239.255.0.0/16"]) == 0
  expect Stdout.out == """
    Routers with shared-tree state in 232.0.0.0/8: none
    Anycast RP sets whose members disagree: none
    Audited 3 routers.
    Ignored 5 entries in 239.255.0.0/16.

    """
}

test "an ignored block with no entries in it only adds its line" {
  options = ["--range", "232.1.0.0/16", "--ignore", "233.0.0.0/8"]
  expect run("testdata/ignore/site-local", ["core-1.dump", "core-2.dump"], options) == 1
  expect Stdout.out == """
    Routers with shared-tree state in 232.1.0.0/16: none
    Anycast RP sets whose members disagree:
      10.255.0.1
        (10.1.0.5, 239.255.255.250) known to core-1; missing from core-2
        (10.2.0.5, 239.255.255.250) known to core-2; missing from core-1
    Audited 2 routers.
    Ignored 0 entries in 233.0.0.0/8.

    """
}

test "an entry is ignored by its group's address alone, up to the block's edges" {
  names = ["core-1.dump", "core-2.dump"]
  expect run("testdata/ignore/block-edges", names, ["--ignore", "239.192.0.0/14"]) == 1
  expect Stdout.out == """
    Routers with shared-tree state in 232.0.0.0/8: none
    Anycast RP sets whose members disagree:
      10.255.0.1
        (192.0.2.9, 239.0.0.0) known to core-1; missing from core-2
        (192.0.2.9, 239.191.255.255) known to core-1; missing from core-2
        (192.0.2.9, 239.196.0.0) known to core-1; missing from core-2
    Audited 2 routers.
    Ignored 3 entries in 239.192.0.0/14.

    """
}

test "shared trees outside the ignored block are listed at their own lines" {
  expect run(
    "testdata/ignore/trees-outside-block",
    ["edge-1.dump"],
    ["--ignore", "239.255.255.250/32"],
  ) == 1
  expect Stdout.out == """
    Routers with shared-tree state in 232.0.0.0/8:
      edge-1
        (*, 232.1.1.1/32) at line 2
    Routers with a wider shared tree that covers 232.0.0.0/8:
      edge-1
        (*, 224.0.0.0/4) at line 3
    Anycast RP sets whose members disagree: none
    Audited 1 router.
    Ignored 1 entry in 239.255.255.250/32.

    """
}

test "a flagged or wider entry in the ignored block is still listed, and isn't counted" {
  names = ["core-1.dump", "core-2.dump"]
  expect run("testdata/ignore/trees-in-block", names, ["--ignore", "224.0.0.0/4"]) == 1
  expect Stdout.out == """
    Routers with shared-tree state in 232.0.0.0/8:
      core-1
        (*, 232.1.1.1/32) at line 3
    Routers with a wider shared tree that covers 232.0.0.0/8:
      core-1
        (*, 239.255.0.1/4) at line 4
    Anycast RP sets whose members disagree: none
    Audited 2 routers.
    Ignored 2 entries in 224.0.0.0/4.

    """
}

test "ignoring every group hides no flagged or wider entry, but does count a source in the range" {
  expect run("testdata/ignore/every-group", ["a.dump"], ["--ignore", "224.0.0.0/4"]) == 1
  expect Stdout.out == """
    Routers with shared-tree state in 232.0.0.0/8:
      a
        (*, 232.1.1.1/32) at line 1
    Routers with a wider shared tree that covers 232.0.0.0/8:
      a
        (*, 224.0.0.0/4) at line 2
    Anycast RP sets whose members disagree: none
    Audited 1 router.
    Ignored 2 entries in 224.0.0.0/4.

    """
}

test "a bad line in the ignored block still damages its dump, whose good entries are counted" {
  Fs.files["net.txt"] = copy """
    router core-1 anycast-rp 10.255.0.1
    router core-2 anycast-rp 10.255.0.1
    router core-3
    end
    """.bytes
  options = ["--ignore", "239.255.0.0/16", "--inventory", "net.txt"]
  expect run("testdata/ignore/bad-line-in-block", ["core-1.dump", "core-2.dump"], options) == 2
  expect Stdout.out == """
    Routers with shared-tree state in 232.0.0.0/8: none
    Anycast RP sets whose members disagree: none
    Routers that differ from the inventory:
      core-3
        has no dump
    Audited 2 routers.
    Ignored 2 entries in 239.255.0.0/16.
    The audit is incomplete, since these dumps are damaged or unreadable: core-1
    The audit is incomplete, since these routers have no dump: core-3

    """
  expect Log.lines == [
    "ssm-audit: core-1.dump:3: the source isn't a unicast address",
    "ssm-audit: core-3.dump: missing, though its router is in the inventory",
  ]
}

test "a block to ignore is refused wherever a range would be" {
  block = each("239.255.0.1/16", "239.255.0.0", "10.0.0.0/8", "224.0.0.0/3", "ff05::/16", "")
  expect run("testdata/ignore/site-local", ["core-1.dump"], ["--ignore", block]) == 2
  expect run("testdata/ignore/site-local", [], ["--ignore", block, "--print-inventory"]) == 2
  expect Stdout.out == ""
  refusal = "ssm-audit: --ignore must be a multicast network, such as 232.0.0.0/8 (see --help)"
  expect Log.lines == [refusal, refusal]
}

test "a second block to ignore is refused" {
  options = ["--ignore", "239.255.0.0/16", "--ignore", each("239.192.0.0/14", "239.255.0.0/16")]
  expect run("testdata/ignore/site-local", ["core-1.dump", "core-2.dump"], options) == 2
  expect Stdout.out == ""
  expect Log.lines == ["ssm-audit: --ignore was given twice (see --help)"]
}
