// What `--print-inventory` prints, and when it's refused.
import system { FakeDisk, FakeEnv, FakeLog, FakeStdout }
import ../main { run }
import ../parser { Dump, Parser }

with Env = FakeEnv.new(),
  Fs, Disk, FileInfo = FakeDisk.new(),
  Log = FakeLog.new(),
  Stdout, Console = FakeStdout.new()

test "a printed inventory has each set once, by address, whatever the findings or the range" {
  names = ["core-2.dump", "core-10.dump", "core.dump", "core.dump.bak"]
  range = each("232.0.0.0/8", "239.0.0.0/8")
  expect run("testdata/print_inventory/each-set-once", names, [
    "--print-inventory",
    "--range",
    range,
  ]) == 0
  expect Stdout.out == """
    router core-10 anycast-rp 10.255.0.2
    router core-2 anycast-rp 9.0.0.1 10.255.0.2 10.255.0.10
    router core
    end

    """
}

test "an ignored block makes no difference to a printed inventory" {
  options = ["--ignore", "239.255.0.0/16", "--print-inventory"]
  expect run("testdata/print_inventory/ignored-groups", ["core-1.dump", "core-2.dump"], options)
    == 0
  expect Stdout.out == """
    router core-1 anycast-rp 10.255.0.1
    router core-2 anycast-rp 10.255.0.1
    end

    """
}

test "no inventory is printed if a dump is damaged" {
  expect run(
    "testdata/print_inventory/no-end-line",
    ["core-1.dump", "core-2.dump"],
    ["--print-inventory"],
  ) == 2
  expect Stdout.out == ""
  expect Log.lines == [
    "ssm-audit: core-2.dump: there's no end line, so the dump may have been cut short",
    "ssm-audit: no inventory was printed, since these dumps are damaged or unreadable: core-2",
  ]
}

test "no inventory is printed if a dump is misnamed" {
  name = each("core-2.DUMP", ".b.dump.Xy12Ab")
  expect run("testdata/example", ["core-1.dump", name], ["--print-inventory"]) == 2
  expect Stdout.out == ""
  expect Log.lines.last()
    == "ssm-audit: no inventory was printed, since these files look like dumps but were skipped: {name}"
}

test "no inventory is printed for a folder with no dumps, or along with --inventory" {
  Fs.files["net.txt"] = copy "router core-1\nend\n".bytes
  expect run("no-dumps", [".hidden"], ["--print-inventory"]) == 2
  expect run("testdata/example", ["core-1.dump"], ["--print-inventory", "--inventory", "net.txt"])
    == 2
  expect Stdout.out == ""
  expect Log.lines == [
    "ssm-audit: no-dumps has no file named ROUTER.dump",
    "ssm-audit: --print-inventory can't be used with --inventory",
  ]
}

test "no inventory is printed if it can't hold a router's name" {
  name: Text = each("edge 1", "edge!1", "edge\u{a0}", "a\nend", system.decode_file_name([0xff]))
  Parser.parse.answer_next(Dump { anycast_rps: [], entries: [], faults: [] })
  expect run("testdata/example", ["{name}.dump"], ["--print-inventory"]) == 2
  expect Stdout.out == ""
  expect Log.lines == [
    "ssm-audit: no inventory was printed, since it can't hold these names: {system.unquoted_line(name)}",
  ]
}

test "only the names that an inventory can't hold are blamed" {
  names = ["core-1.dump", "edge 1.dump"]
  expect run("testdata/print_inventory/space-in-name", names, ["--print-inventory"]) == 2
  expect Stdout.out == ""
  expect Log.lines
    == ["ssm-audit: no inventory was printed, since it can't hold these names: edge 1"]
}

test "a damaged dump is blamed before a misnamed one" {
  names = ["core-1.dump", "core-2.dump", "core-0.DUMP"]
  expect run("testdata/print_inventory/no-end-line", names, ["--print-inventory"]) == 2
  expect Stdout.out == ""
  expect Log.lines == [
    "ssm-audit: core-0.DUMP: skipped, since it isn't named ROUTER.dump",
    "ssm-audit: core-2.dump: there's no end line, so the dump may have been cut short",
    "ssm-audit: no inventory was printed, since these dumps are damaged or unreadable: core-2",
  ]
}
