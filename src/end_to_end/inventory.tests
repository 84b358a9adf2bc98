// Audits with `--inventory`.
import system { FakeDisk, FakeEnv, FakeLog, FakeStdout }
import ../main { run }

with Env = FakeEnv.new(),
  Fs, Disk, FileInfo = FakeDisk.new(),
  Log = FakeLog.new(),
  Stdout, Console = FakeStdout.new()

fn run_with_inventory(folder_name: Str, file_names: [Str], inventory: Str) -> u8 {
  Fs.files["net.txt"] = copy inventory.bytes
  run(folder_name, file_names, ["--inventory", "net.txt"])
}

test "a network that's as listed is clean" {
  inventory = [
    "! London",
    "router end    ! in no set",
    "",
    "router\tcore-2 anycast-rp 10.255.0.1",
    "  router core-1  anycast-rp 10.255.0.2 10.255.0.1",
    "end",
    "! checked in January",
  ].join("\r\n")
  names = ["core-1.dump", "core-2.dump", "end.dump"]
  expect run_with_inventory("testdata/inventory/as-listed", names, inventory) == 0
  expect Stdout.out == """
    Routers with shared-tree state in 232.0.0.0/8: none
    Anycast RP sets whose members disagree: none
    Routers that differ from the inventory: none
    Audited 3 routers.

    """
  expect Log.lines.is_empty()
}

test "a mistyped anycast address and an unlisted router are differences" {
  inventory = """
    router core-1 anycast-rp 10.255.0.1
    router core-2 anycast-rp 10.255.0.1
    end
    """
  names = ["core-1.dump", "core-2.dump", "lab-1.dump"]
  expect run_with_inventory("testdata/inventory/mistyped-address", names, inventory) == 1
  expect Stdout.out == """
    Routers with shared-tree state in 232.0.0.0/8: none
    Anycast RP sets whose members disagree: none
    Routers that differ from the inventory:
      core-2
        shouldn't be in anycast set 9.0.0.1
        should be in anycast set 10.255.0.1
        shouldn't be in anycast set 10.255.0.11
      lab-1
        isn't in the inventory
    Audited 3 routers.

    """
}

test "a listed router with no dump makes the audit incomplete, and an unlisted one is audited" {
  inventory = """
    router edge-7
    router core-4 anycast-rp 10.255.0.10 10.255.0.2 10.255.0.1
    router core-1 anycast-rp 10.255.0.1
    router Core
    end
    """
  names = ["core-1.dump", "core.dump", "london/core-4.dump", "edge-7.txt"]
  expect run_with_inventory("testdata/inventory/routers-without-dumps", names, inventory) == 2
  expect Stdout.out == """
    Routers with shared-tree state in 232.0.0.0/8:
      core
        (*, 232.1.1.1/32) at line 2
    Anycast RP sets whose members disagree:
      10.255.0.1
        (192.0.2.9, 239.1.1.1) known to core-1; missing from core
    Routers that differ from the inventory:
      Core
        has no dump
      core-4
        has no dump
        wasn't compared in anycast set 10.255.0.1
        wasn't compared in anycast set 10.255.0.2
        wasn't compared in anycast set 10.255.0.10
      core
        isn't in the inventory
        shouldn't be in anycast set 10.255.0.1
      edge-7
        has no dump
    Audited 2 routers.
    The audit is incomplete, since these routers have no dump: Core, core-4, edge-7

    """
  expect Log.lines == [
    "ssm-audit: edge-7.txt: skipped, since it isn't named ROUTER.dump",
    "ssm-audit: london: skipped, since it isn't named ROUTER.dump",
    "ssm-audit: Core.dump: missing, though its router is in the inventory",
    "ssm-audit: core-4.dump: missing, though its router is in the inventory",
    "ssm-audit: edge-7.dump: missing, though its router is in the inventory",
  ]
}

test "a damaged dump is never said to lack a set, and a misnamed one isn't a dump" {
  inventory = """
    router a anycast-rp 10.255.0.1
    router b anycast-rp 10.255.0.1
    router c
    end
    """
  names = ["a.dump", "b.dump", "c.dump.gz", "d.dump"]
  expect run_with_inventory("testdata/inventory/sets-of-damaged-dumps", names, inventory) == 2
  expect Stdout.out == """
    Routers with shared-tree state in 232.0.0.0/8: none
    Anycast RP sets whose members disagree: none
    Routers that differ from the inventory:
      a
        shouldn't be in anycast set 10.255.0.9
      c
        has no dump
      d
        isn't in the inventory
    Audited 3 routers.
    The audit is incomplete, since these dumps are damaged or unreadable: a, b, d
    The audit is incomplete, since these files look like dumps but were skipped: c.dump.gz
    The audit is incomplete, since these routers have no dump: c

    """
}

test "an unfinished hidden copy is misnamed, and its listed router has no dump" {
  names = ["a.dump", ".b.dump.Xy12Ab"]
  expect run_with_inventory(
    "testdata/inventory/unfinished-copy",
    names,
    "router a\nrouter b\nend\n",
  ) == 2
  expect Stdout.out == """
    Routers with shared-tree state in 232.0.0.0/8: none
    Anycast RP sets whose members disagree: none
    Routers that differ from the inventory:
      b
        has no dump
    Audited 1 router.
    The audit is incomplete, since these files look like dumps but were skipped: .b.dump.Xy12Ab
    The audit is incomplete, since these routers have no dump: b

    """
  expect Log.lines.has("ssm-audit: .b.dump.Xy12Ab: skipped, since it isn't named ROUTER.dump")
}

test "an inventory that lists a router twice, or has no end, is refused" {
  twice = "router core-1\n\nrouter core-1 anycast-rp 10.255.0.1\nend\n"
  expect run_with_inventory("testdata/example", ["core-1.dump"], twice) == 2
  expect run_with_inventory("testdata/example", ["core-1.dump"], "router core-1\n") == 2
  expect Stdout.out == ""
  expect Log.lines == [
    "ssm-audit: net.txt:3: this router is already listed",
    "ssm-audit: net.txt: there's no end line, so the inventory may have been cut short",
  ]
}

test "an inventory that can't be read, or a second one, is refused" {
  Fs.files["net.txt"] = copy "router core-1 anycast-rp 10.255.0.1\nend\n".bytes
  expect run("testdata/example", ["core-1.dump"], ["--inventory", "gone.txt"]) == 2
  expect run("testdata/example", [], ["--inventory", "net.txt", "--inventory", "net.txt"]) == 2
  expect Stdout.out == ""
  expect Log.lines == [
    "ssm-audit: gone.txt: can't be read: no such file or folder",
    "ssm-audit: --inventory was given twice (see --help)",
  ]
}

test "a folder with no dumps gets no report, even with an inventory" {
  expect run_with_inventory("no-dumps", [".hidden"], "router core-1\nend\n") == 2
  expect Stdout.out == ""
  expect Log.lines == ["ssm-audit: no-dumps has no file named ROUTER.dump"]
}
