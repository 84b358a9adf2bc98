// Which of a folder's files are dumps, which are misnamed, and which are just skipped.
import system { FakeDisk, FakeEnv, FakeLog, FakeStdout }
import ../main { run }
import ../parser { Parser }

with Env = FakeEnv.new(),
  Fs, Disk, FileInfo = FakeDisk.new(),
  Log = FakeLog.new(),
  Stdout, Console = FakeStdout.new()

test "a clean audit exits with 0, and names any file that it skips unless that's hidden" {
  expect run("testdata/example", [".hidden", "core-1.dump", "core-9.txt"]) == 0
  expect Stdout.out == """
    Routers with shared-tree state in 232.0.0.0/8: none
    Anycast RP sets whose members disagree: none
    Audited 1 router.

    """
  expect Log.lines == ["ssm-audit: core-9.txt: skipped, since it isn't named ROUTER.dump"]
}

test "spare copies, hidden files, notes and subfolders leave the audit clean" {
  copies = ["core-2.dump.bak", "core-2.dump~", ".core-2.dump.swp"]
  others = ["notes.txt", "dump.log", "london/core-4.dump"]
  expect run("testdata/example", ["core-2.dump"] + copies + others) == 0
  expect Stdout.out == """
    Routers with shared-tree state in 232.0.0.0/8: none
    Anycast RP sets whose members disagree: none
    Audited 1 router.

    """
  expect Log.lines == ["core-2.dump.bak", "core-2.dump~", "dump.log", "london", "notes.txt"].map(
    name => "ssm-audit: {name}: skipped, since it isn't named ROUTER.dump"
  )
}

test "a hidden dump is audited, and hidden spare copies are skipped in silence" {
  copies = [".a.dump.swp", ".a.dump.Xy12Ab", ".h.dump.bak", "..h.dump.swp"]
  expect run("testdata/file_names/hidden-dump", ["a.dump", ".h.dump", ".DS_Store"] + copies) == 0
  expect Stdout.out == """
    Routers with shared-tree state in 232.0.0.0/8: none
    Anycast RP sets whose members disagree: none
    Audited 2 routers.

    """
  expect Log.lines.is_empty()
}

test "a misnamed dump is skipped unread, and the audit is incomplete" {
  expect run("testdata/example", ["core-1.dump", "core-2.DUMP", "core-3.dump.gz"]) == 2
  expect Stdout.out == """
    Routers with shared-tree state in 232.0.0.0/8: none
    Anycast RP sets whose members disagree: none
    Audited 1 router.
    The audit is incomplete, since these files look like dumps but were skipped: core-2.DUMP, core-3.dump.gz

    """
  expect Log.lines == [
    "ssm-audit: core-2.DUMP: skipped, since it isn't named ROUTER.dump",
    "ssm-audit: core-3.dump.gz: skipped, since it isn't named ROUTER.dump",
  ]
  expect Parser.parse.calls.map(call => call.args.file_name) == ["core-1.dump"]
}

test "misnamed dumps are listed last, and the other dumps are audited as usual" {
  names = ["core-1.dump", "core-2.dump", "core-1.Dump", "core-10.dump.1", "Core-2.dump.gz"]
  expect run("testdata/file_names/misnamed-listed-last", names) == 2
  expect Stdout.out == """
    Routers with shared-tree state in 232.0.0.0/8:
      core-1
        (*, 232.1.1.1/32) at line 1
    Anycast RP sets whose members disagree: none
    Audited 2 routers.
    The audit is incomplete, since these dumps are damaged or unreadable: core-2
    The audit is incomplete, since these files look like dumps but were skipped: Core-2.dump.gz, core-1.Dump, core-10.dump.1

    """
}

test "a hidden misnamed dump is warned of and listed like any other" {
  name = each(".dump", ".b.dump.Xy12Ab", ".core-3.dump.swp")
  expect run("testdata/example", ["core-2.dump", name]) == 2
  expect Stdout.out == """
    Routers with shared-tree state in 232.0.0.0/8: none
    Anycast RP sets whose members disagree: none
    Audited 1 router.
    The audit is incomplete, since these files look like dumps but were skipped: {name}

    """
  expect Log.lines == ["ssm-audit: {name}: skipped, since it isn't named ROUTER.dump"]
}

test "hidden misnamed dumps are in order among the others" {
  names = ["a.dump", "b.dump", "c.dump.gz", ".a.DUMP", "..a.dump.swp", ".A.dump.swp"]
  expect run("testdata/file_names/hidden-misnamed-in-order", names) == 2
  expect Stdout.out == """
    Routers with shared-tree state in 232.0.0.0/8:
      a
        (*, 232.1.1.1/32) at line 1
    Anycast RP sets whose members disagree: none
    Audited 2 routers.
    The audit is incomplete, since these dumps are damaged or unreadable: b
    The audit is incomplete, since these files look like dumps but were skipped: ..a.dump.swp, .A.dump.swp, .a.DUMP, c.dump.gz

    """
  expect Log.lines.has("ssm-audit: .a.DUMP: skipped, since it isn't named ROUTER.dump")
}

test "a folder with only a misnamed dump gets no report" {
  expect run("no-dumps", ["core-1.dump.gz"]) == 2
  expect Stdout.out == ""
  expect Log.lines == [
    "ssm-audit: core-1.dump.gz: skipped, since it isn't named ROUTER.dump",
    "ssm-audit: no-dumps has no file named ROUTER.dump",
  ]
}
