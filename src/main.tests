// These tests run main with the real parser, which reads the dumps in testdata/. The folder's
// listing comes from the fake disk, so each test says which files are in it.
import system { FakeDisk, FakeEnv, FakeLog, FakeStdout }
import ./parser { Dump }

with Env = FakeEnv.new(),
  Fs, Disk, FileInfo = FakeDisk.new(),
  Log = FakeLog.new(),
  Stdout, Console = FakeStdout.new()

fn run(folder_name: Str, file_names: [Str], options: [Str] = []) -> u8 {
  for name in file_names { Fs.files["{folder_name}/{name}"] = [] }
  Env.arguments = [folder_name]
  for option in options { Env.arguments.push(option) }
  main()
}

test "a router with shared-tree state in the range is listed" {
  expect run("testdata/dumps", ["core-1.dump", "edge-1.dump"]) == 1
  expect Stdout.out == """
    Routers with shared-tree state in 232.0.0.0/8:
      edge-1
        (*, 232.1.1.1/32) at line 1
        (*, 232.7.0.0/16) at line 3
    Anycast RP sets whose members disagree: none
    Audited 2 routers.

    """
}

test "the range can be chosen" {
  expect run("testdata/dumps", ["core-1.dump", "edge-1.dump"], ["--range", "239.0.0.0/8"]) == 1
  expect Stdout.out == """
    Routers with shared-tree state in 239.0.0.0/8:
      core-1
        (*, 239.1.1.1/32) at line 3
      edge-1
        (*, 239.1.1.1/32) at line 4
    Anycast RP sets whose members disagree: none
    Audited 2 routers.

    """
}

test "a wider shared tree is listed, and leaves the audit clean" {
  expect run("testdata/catch-all", ["edge-1.dump"], ["--range", "232.1.0.0/16"]) == 0
  expect Stdout.out == """
    Routers with shared-tree state in 232.1.0.0/16: none
    Routers with a wider shared tree that covers 232.1.0.0/16:
      edge-1
        (*, 232.0.0.0/8) at line 1
    Anycast RP sets whose members disagree: none
    Audited 1 router.

    """
}

test "a wildcard whose prefix meets the range is flagged or wider, but not both" {
  expect run("testdata/wider", ["edge-1.dump", "edge-2.dump"]) == 1
  expect Stdout.out == """
    Routers with shared-tree state in 232.0.0.0/8:
      edge-1
        (*, 232.0.0.0/5) at line 3
    Routers with a wider shared tree that covers 232.0.0.0/8:
      edge-1
        (*, 233.9.9.9/7) at line 1
        (*, 231.255.255.255/4) at line 5
        (*, 239.1.1.1/0) at line 7
    Anycast RP sets whose members disagree: none
    Audited 2 routers.

    """
}

test "a damaged dump's wider entries are listed, each time that they're repeated" {
  expect run("testdata/wider-damaged", ["a.dump", "b.dump"], ["--range", "232.1.1.1/32"]) == 2
  expect Stdout.out == """
    Routers with shared-tree state in 232.1.1.1/32: none
    Routers with a wider shared tree that covers 232.1.1.1/32:
      a
        (*, 232.1.1.0/31) at line 2
        (*, 232.1.1.0/31) at line 5
      b
        (*, 232.1.1.2/30) at line 3
    Anycast RP sets whose members disagree:
      10.255.0.1
        (192.0.2.9, 239.1.1.1) known to a; missing from b
    Audited 2 routers.
    The audit is incomplete, since these dumps are damaged or unreadable: a

    """
}

test "an anycast set whose members disagree is listed" {
  expect run("testdata/dumps", ["core-1.dump", "core-2.dump"]) == 1
  expect Stdout.out == """
    Routers with shared-tree state in 232.0.0.0/8: none
    Anycast RP sets whose members disagree:
      10.255.0.1
        (192.0.2.10, 239.1.1.1) known to core-1; missing from core-2
    Audited 2 routers.

    """
}

test "a clean audit exits with 0, and names any file that it skips unless that's hidden" {
  expect run("testdata/dumps", [".hidden", "core-1.dump", "core-9.txt"]) == 0
  expect Stdout.out == """
    Routers with shared-tree state in 232.0.0.0/8: none
    Anycast RP sets whose members disagree: none
    Audited 1 router.

    """
  expect Log.lines == ["ssm-audit: core-9.txt: skipped, since it isn't named ROUTER.dump"]
}

test "a damaged dump's good entries are still flagged, and the audit is incomplete" {
  expect run("testdata/damaged", ["edge-2.dump", "gone.dump"]) == 2
  expect Stdout.out == """
    Routers with shared-tree state in 232.0.0.0/8:
      edge-2
        (*, 232.2.2.2/32) at line 4
    Anycast RP sets whose members disagree: none
    Audited 2 routers.
    The audit is incomplete, since these dumps are damaged or unreadable: edge-2, gone

    """
  expect Log.lines == [
    "ssm-audit: edge-2.dump:1: the group isn't a multicast address",
    "ssm-audit: edge-2.dump:2: the prefix length isn't a number from 0 to 32",
    "ssm-audit: edge-2.dump:3: the source isn't a unicast address",
    "ssm-audit: edge-2.dump:5: expected (SOURCE, GROUP), anycast-rp (ADDRESS) or end",
    "ssm-audit: edge-2.dump: there's no end line, so the dump may have been cut short",
    "ssm-audit: gone.dump: can't be read: No such file or directory",
  ]
}

test "a misnamed dump is skipped unread, and the audit is incomplete" {
  expect run("testdata/dumps", ["core-1.dump", "core-2.DUMP", "core-3.dump.gz"]) == 2
  expect Stdout.out == """
    Routers with shared-tree state in 232.0.0.0/8: none
    Anycast RP sets whose members disagree: none
    Audited 1 router.
    The audit is incomplete, since these files look like dumps but were skipped: core-2.DUMP, core-3.dump.gz

    """
  expect Log.lines == [
    "ssm-audit: core-2.DUMP: skipped, since it isn't named ROUTER.dump",
    "ssm-audit: core-3.dump.gz: skipped, since it isn't named ROUTER.dump",
  ]
  expect Parser.parse.calls.map(call => call.args.file_name) == ["core-1.dump"]
}

test "misnamed dumps are listed last, and the other dumps are audited as usual" {
  names = ["core-1.dump", "core-2.dump", "core-1.Dump", "core-10.dump.1", "Core-2.dump.gz"]
  expect run("testdata/misnamed", names) == 2
  expect Stdout.out == """
    Routers with shared-tree state in 232.0.0.0/8:
      core-1
        (*, 232.1.1.1/32) at line 1
    Anycast RP sets whose members disagree: none
    Audited 2 routers.
    The audit is incomplete, since these dumps are damaged or unreadable: core-2
    The audit is incomplete, since these files look like dumps but were skipped: Core-2.dump.gz, core-1.Dump, core-10.dump.1

    """
}

test "a hidden misnamed dump is warned of and listed like any other" {
  name = each(".dump", ".b.dump.Xy12Ab", ".core-3.dump.swp")
  expect run("testdata/dumps", ["core-2.dump", name]) == 2
  expect Stdout.out == """
    Routers with shared-tree state in 232.0.0.0/8: none
    Anycast RP sets whose members disagree: none
    Audited 1 router.
    The audit is incomplete, since these files look like dumps but were skipped: {name}

    """
  expect Log.lines == ["ssm-audit: {name}: skipped, since it isn't named ROUTER.dump"]
}

test "hidden misnamed dumps are in order among the others" {
  names = ["a.dump", "b.dump", "c.dump.gz", ".a.DUMP", "..a.dump.swp", ".A.dump.swp"]
  expect run("testdata/hidden-misnamed", names) == 2
  expect Stdout.out == """
    Routers with shared-tree state in 232.0.0.0/8:
      a
        (*, 232.1.1.1/32) at line 1
    Anycast RP sets whose members disagree: none
    Audited 2 routers.
    The audit is incomplete, since these dumps are damaged or unreadable: b
    The audit is incomplete, since these files look like dumps but were skipped: ..a.dump.swp, .A.dump.swp, .a.DUMP, c.dump.gz

    """
  expect Log.lines.has("ssm-audit: .a.DUMP: skipped, since it isn't named ROUTER.dump")
}

test "a hidden dump is audited, and hidden spare copies are skipped in silence" {
  copies = [".a.dump.swp", ".a.dump.Xy12Ab", ".h.dump.bak", "..h.dump.swp"]
  expect run("testdata/hidden", ["a.dump", ".h.dump", ".DS_Store"] + copies) == 0
  expect Stdout.out == """
    Routers with shared-tree state in 232.0.0.0/8: none
    Anycast RP sets whose members disagree: none
    Audited 2 routers.

    """
  expect Log.lines.is_empty()
}

test "spare copies, hidden files, notes and subfolders leave the audit clean" {
  copies = ["core-2.dump.bak", "core-2.dump~", ".core-2.dump.swp"]
  others = ["notes.txt", "dump.log", "london/core-4.dump"]
  expect run("testdata/dumps", ["core-2.dump"] + copies + others) == 0
  expect Stdout.out == """
    Routers with shared-tree state in 232.0.0.0/8: none
    Anycast RP sets whose members disagree: none
    Audited 1 router.

    """
  expect Log.lines == ["core-2.dump.bak", "core-2.dump~", "dump.log", "london", "notes.txt"].map(
    name => "ssm-audit: {name}: skipped, since it isn't named ROUTER.dump"
  )
}

test "a folder with only a misnamed dump gets no report" {
  expect run("testdata", ["core-1.dump.gz"]) == 2
  expect Stdout.out == ""
  expect Log.lines == [
    "ssm-audit: core-1.dump.gz: skipped, since it isn't named ROUTER.dump",
    "ssm-audit: testdata has no file named ROUTER.dump",
  ]
}

test "a folder that's missing or has no dumps isn't clean" {
  expect run("nowhere", []) == 2
  expect run("testdata", [".hidden"]) == 2
  expect Stdout.out == ""
  expect Log.lines == [
    `ssm-audit: "nowhere": no such file or folder`,
    "ssm-audit: testdata has no file named ROUTER.dump",
  ]
}

test "a range that isn't multicast, or a second one, is refused" {
  expect run("testdata/dumps", ["core-1.dump"], ["--range", "10.0.0.0/8"]) == 2
  expect run("testdata/dumps", [], ["--range", "232.0.0.0/8", "--range", "239.0.0.0/8"]) == 2
  expect Stdout.out == ""
}

fn run_with_inventory(folder_name: Str, file_names: [Str], inventory: Str) -> u8 {
  Fs.files["net.txt"] = copy inventory.bytes
  run(folder_name, file_names, ["--inventory", "net.txt"])
}

test "a network that's as listed is clean" {
  inventory = [
    "! London",
    "router end    ! in no set",
    "",
    "router\tcore-2 anycast-rp 10.255.0.1",
    "  router core-1  anycast-rp 10.255.0.2 10.255.0.1",
    "end",
    "! checked in January",
  ].join("\r\n")
  names = ["core-1.dump", "core-2.dump", "end.dump"]
  expect run_with_inventory("testdata/as-listed", names, inventory) == 0
  expect Stdout.out == """
    Routers with shared-tree state in 232.0.0.0/8: none
    Anycast RP sets whose members disagree: none
    Routers that differ from the inventory: none
    Audited 3 routers.

    """
  expect Log.lines.is_empty()
}

test "a mistyped anycast address and an unlisted router are differences" {
  inventory = """
    router core-1 anycast-rp 10.255.0.1
    router core-2 anycast-rp 10.255.0.1
    end
    """
  names = ["core-1.dump", "core-2.dump", "lab-1.dump"]
  expect run_with_inventory("testdata/wrong-sets", names, inventory) == 1
  expect Stdout.out == """
    Routers with shared-tree state in 232.0.0.0/8: none
    Anycast RP sets whose members disagree: none
    Routers that differ from the inventory:
      core-2
        shouldn't be in anycast set 9.0.0.1
        should be in anycast set 10.255.0.1
        shouldn't be in anycast set 10.255.0.11
      lab-1
        isn't in the inventory
    Audited 3 routers.

    """
}

test "a listed router with no dump makes the audit incomplete, and an unlisted one is audited" {
  inventory = """
    router edge-7
    router core-4 anycast-rp 10.255.0.10 10.255.0.2 10.255.0.1
    router core-1 anycast-rp 10.255.0.1
    router Core
    end
    """
  names = ["core-1.dump", "core.dump", "london/core-4.dump", "edge-7.txt"]
  expect run_with_inventory("testdata/missing", names, inventory) == 2
  expect Stdout.out == """
    Routers with shared-tree state in 232.0.0.0/8:
      core
        (*, 232.1.1.1/32) at line 2
    Anycast RP sets whose members disagree:
      10.255.0.1
        (192.0.2.9, 239.1.1.1) known to core-1; missing from core
    Routers that differ from the inventory:
      Core
        has no dump
      core-4
        has no dump
        wasn't compared in anycast set 10.255.0.1
        wasn't compared in anycast set 10.255.0.2
        wasn't compared in anycast set 10.255.0.10
      core
        isn't in the inventory
        shouldn't be in anycast set 10.255.0.1
      edge-7
        has no dump
    Audited 2 routers.
    The audit is incomplete, since these routers have no dump: Core, core-4, edge-7

    """
  expect Log.lines == [
    "ssm-audit: edge-7.txt: skipped, since it isn't named ROUTER.dump",
    "ssm-audit: london: skipped, since it isn't named ROUTER.dump",
    "ssm-audit: Core.dump: missing, though its router is in the inventory",
    "ssm-audit: core-4.dump: missing, though its router is in the inventory",
    "ssm-audit: edge-7.dump: missing, though its router is in the inventory",
  ]
}

test "a damaged dump is never said to lack a set, and a misnamed one isn't a dump" {
  inventory = """
    router a anycast-rp 10.255.0.1
    router b anycast-rp 10.255.0.1
    router c
    end
    """
  names = ["a.dump", "b.dump", "c.dump.gz", "d.dump"]
  expect run_with_inventory("testdata/incomplete", names, inventory) == 2
  expect Stdout.out == """
    Routers with shared-tree state in 232.0.0.0/8: none
    Anycast RP sets whose members disagree: none
    Routers that differ from the inventory:
      a
        shouldn't be in anycast set 10.255.0.9
      c
        has no dump
      d
        isn't in the inventory
    Audited 3 routers.
    The audit is incomplete, since these dumps are damaged or unreadable: a, b, d
    The audit is incomplete, since these files look like dumps but were skipped: c.dump.gz
    The audit is incomplete, since these routers have no dump: c

    """
}

test "an unfinished hidden copy is misnamed, and its listed router has no dump" {
  names = ["a.dump", ".b.dump.Xy12Ab"]
  expect run_with_inventory("testdata/hidden", names, "router a\nrouter b\nend\n") == 2
  expect Stdout.out == """
    Routers with shared-tree state in 232.0.0.0/8: none
    Anycast RP sets whose members disagree: none
    Routers that differ from the inventory:
      b
        has no dump
    Audited 1 router.
    The audit is incomplete, since these files look like dumps but were skipped: .b.dump.Xy12Ab
    The audit is incomplete, since these routers have no dump: b

    """
  expect Log.lines.has("ssm-audit: .b.dump.Xy12Ab: skipped, since it isn't named ROUTER.dump")
}

test "an inventory that lists a router twice, or has no end, is refused" {
  twice = "router core-1\n\nrouter core-1 anycast-rp 10.255.0.1\nend\n"
  expect run_with_inventory("testdata/dumps", ["core-1.dump"], twice) == 2
  expect run_with_inventory("testdata/dumps", ["core-1.dump"], "router core-1\n") == 2
  expect Stdout.out == ""
  expect Log.lines == [
    "ssm-audit: net.txt:3: this router is already listed",
    "ssm-audit: net.txt: there's no end line, so the inventory may have been cut short",
  ]
}

test "an inventory that can't be read, or a second one, is refused" {
  Fs.files["net.txt"] = copy "router core-1 anycast-rp 10.255.0.1\nend\n".bytes
  expect run("testdata/dumps", ["core-1.dump"], ["--inventory", "gone.txt"]) == 2
  expect run("testdata/dumps", [], ["--inventory", "net.txt", "--inventory", "net.txt"]) == 2
  expect Stdout.out == ""
  expect Log.lines == [
    "ssm-audit: gone.txt: can't be read: no such file or folder",
    "ssm-audit: --inventory was given twice (see --help)",
  ]
}

test "a folder with no dumps gets no report, even with an inventory" {
  expect run_with_inventory("testdata", [".hidden"], "router core-1\nend\n") == 2
  expect Stdout.out == ""
  expect Log.lines == ["ssm-audit: testdata has no file named ROUTER.dump"]
}

test "a printed inventory has each set once, by address, whatever the findings or the range" {
  names = ["core-2.dump", "core-10.dump", "core.dump", "core.dump.bak"]
  range = each("232.0.0.0/8", "239.0.0.0/8")
  expect run("testdata/unlisted", names, ["--print-inventory", "--range", range]) == 0
  expect Stdout.out == """
    router core-10 anycast-rp 10.255.0.2
    router core-2 anycast-rp 9.0.0.1 10.255.0.2 10.255.0.10
    router core
    end

    """
}

test "no inventory is printed if a dump is damaged" {
  expect run("testdata/cut-short", ["core-1.dump", "core-2.dump"], ["--print-inventory"]) == 2
  expect Stdout.out == ""
  expect Log.lines == [
    "ssm-audit: core-2.dump: there's no end line, so the dump may have been cut short",
    "ssm-audit: no inventory was printed, since these dumps are damaged or unreadable: core-2",
  ]
}

test "no inventory is printed if a dump is misnamed" {
  name = each("core-2.DUMP", ".b.dump.Xy12Ab")
  expect run("testdata/dumps", ["core-1.dump", name], ["--print-inventory"]) == 2
  expect Stdout.out == ""
  expect Log.lines.last()
    == "ssm-audit: no inventory was printed, since these files look like dumps but were skipped: {name}"
}

test "no inventory is printed for a folder with no dumps, or along with --inventory" {
  Fs.files["net.txt"] = copy "router core-1\nend\n".bytes
  expect run("testdata", [".hidden"], ["--print-inventory"]) == 2
  expect run("testdata/dumps", ["core-1.dump"], ["--print-inventory", "--inventory", "net.txt"])
    == 2
  expect Stdout.out == ""
  expect Log.lines == [
    "ssm-audit: testdata has no file named ROUTER.dump",
    "ssm-audit: --print-inventory can't be used with --inventory",
  ]
}

test "no inventory is printed if it can't hold a router's name" {
  name: Text = each("edge 1", "edge!1", "edge\u{a0}", "a\nend", system.decode_file_name([0xff]))
  Parser.parse.answer_next(Dump { anycast_rps: [], entries: [], faults: [] })
  expect run("testdata/dumps", ["{name}.dump"], ["--print-inventory"]) == 2
  expect Stdout.out == ""
  expect Log.lines == [
    "ssm-audit: no inventory was printed, since it can't hold these names: {system.unquoted_line(name)}",
  ]
}

test "members that disagree only in the ignored block leave the audit clean" {
  names = ["core-1.dump", "core-2.dump", "edge-1.dump"]
  expect run("testdata/site-local", names, ["--ignore", "239.255.0.0/16"]) == 0
  expect Stdout.out == """
    Routers with shared-tree state in 232.0.0.0/8: none
    Anycast RP sets whose members disagree: none
    Audited 3 routers.
    Ignored 5 entries in 239.255.0.0/16.

    """
}

test "an entry is ignored by its group's address alone, up to the block's edges" {
  names = ["core-1.dump", "core-2.dump"]
  expect run("testdata/block-edges", names, ["--ignore", "239.192.0.0/14"]) == 1
  expect Stdout.out == """
    Routers with shared-tree state in 232.0.0.0/8: none
    Anycast RP sets whose members disagree:
      10.255.0.1
        (192.0.2.9, 239.0.0.0) known to core-1; missing from core-2
        (192.0.2.9, 239.191.255.255) known to core-1; missing from core-2
        (192.0.2.9, 239.196.0.0) known to core-1; missing from core-2
    Audited 2 routers.
    Ignored 3 entries in 239.192.0.0/14.

    """
}

test "shared trees outside the ignored block are listed at their own lines" {
  expect run("testdata/one-ignored", ["edge-1.dump"], ["--ignore", "239.255.255.250/32"]) == 1
  expect Stdout.out == """
    Routers with shared-tree state in 232.0.0.0/8:
      edge-1
        (*, 232.1.1.1/32) at line 2
    Routers with a wider shared tree that covers 232.0.0.0/8:
      edge-1
        (*, 224.0.0.0/4) at line 3
    Anycast RP sets whose members disagree: none
    Audited 1 router.
    Ignored 1 entry in 239.255.255.250/32.

    """
}

test "a flagged or wider entry in the ignored block is still listed, and isn't counted" {
  names = ["core-1.dump", "core-2.dump"]
  expect run("testdata/ignored-trees", names, ["--ignore", "224.0.0.0/4"]) == 1
  expect Stdout.out == """
    Routers with shared-tree state in 232.0.0.0/8:
      core-1
        (*, 232.1.1.1/32) at line 3
    Routers with a wider shared tree that covers 232.0.0.0/8:
      core-1
        (*, 239.255.0.1/4) at line 4
    Anycast RP sets whose members disagree: none
    Audited 2 routers.
    Ignored 2 entries in 224.0.0.0/4.

    """
}

test "ignoring every group hides no flagged or wider entry, but does count a source in the range" {
  expect run("testdata/all-ignored", ["a.dump"], ["--ignore", "224.0.0.0/4"]) == 1
  expect Stdout.out == """
    Routers with shared-tree state in 232.0.0.0/8:
      a
        (*, 232.1.1.1/32) at line 1
    Routers with a wider shared tree that covers 232.0.0.0/8:
      a
        (*, 224.0.0.0/4) at line 2
    Anycast RP sets whose members disagree: none
    Audited 1 router.
    Ignored 2 entries in 224.0.0.0/4.

    """
}

test "a bad line in the ignored block still damages its dump, whose good entries are counted" {
  Fs.files["net.txt"] = copy """
    router core-1 anycast-rp 10.255.0.1
    router core-2 anycast-rp 10.255.0.1
    router core-3
    end
    """.bytes
  options = ["--ignore", "239.255.0.0/16", "--inventory", "net.txt"]
  expect run("testdata/ignored-damaged", ["core-1.dump", "core-2.dump"], options) == 2
  expect Stdout.out == """
    Routers with shared-tree state in 232.0.0.0/8: none
    Anycast RP sets whose members disagree: none
    Routers that differ from the inventory:
      core-3
        has no dump
    Audited 2 routers.
    Ignored 2 entries in 239.255.0.0/16.
    The audit is incomplete, since these dumps are damaged or unreadable: core-1
    The audit is incomplete, since these routers have no dump: core-3

    """
  expect Log.lines == [
    "ssm-audit: core-1.dump:3: the source isn't a unicast address",
    "ssm-audit: core-3.dump: missing, though its router is in the inventory",
  ]
}

test "an ignored block with no entries in it only adds its line" {
  options = ["--range", "232.1.0.0/16", "--ignore", "233.0.0.0/8"]
  expect run("testdata/site-local", ["core-1.dump", "core-2.dump"], options) == 1
  expect Stdout.out == """
    Routers with shared-tree state in 232.1.0.0/16: none
    Anycast RP sets whose members disagree:
      10.255.0.1
        (10.1.0.5, 239.255.255.250) known to core-1; missing from core-2
        (10.2.0.5, 239.255.255.250) known to core-2; missing from core-1
    Audited 2 routers.
    Ignored 0 entries in 233.0.0.0/8.

    """
}

test "a block to ignore is refused wherever a range would be" {
  block = each("239.255.0.1/16", "239.255.0.0", "10.0.0.0/8", "224.0.0.0/3", "ff05::/16", "")
  expect run("testdata/site-local", ["core-1.dump"], ["--ignore", block]) == 2
  expect run("testdata/site-local", [], ["--ignore", block, "--print-inventory"]) == 2
  expect Stdout.out == ""
  refusal = "ssm-audit: --ignore must be a multicast network, such as 232.0.0.0/8 (see --help)"
  expect Log.lines == [refusal, refusal]
}

test "a second block to ignore is refused" {
  options = ["--ignore", "239.255.0.0/16", "--ignore", each("239.192.0.0/14", "239.255.0.0/16")]
  expect run("testdata/site-local", ["core-1.dump", "core-2.dump"], options) == 2
  expect Stdout.out == ""
  expect Log.lines == ["ssm-audit: --ignore was given twice (see --help)"]
}

test "an ignored block makes no difference to a printed inventory" {
  options = ["--ignore", "239.255.0.0/16", "--print-inventory"]
  expect run("testdata/site-local", ["core-1.dump", "core-2.dump"], options) == 0
  expect Stdout.out == """
    router core-1 anycast-rp 10.255.0.1
    router core-2 anycast-rp 10.255.0.1
    end

    """
}
