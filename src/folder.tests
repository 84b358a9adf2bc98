import system { FakeLog }
import ./parser { Unreadable }

type FakeParser {}

FakeParser is Parser {
  fn parse(self, _folder: grants.Readable, _file_name: Str) -> Dump fails Unreadable {
    Dump { anycast_rps: [], entries: [], faults: [] }
  }

  fn versions(self, _folder: grants.Readable, file_names: [Text]) -> List<Text> {
    file_names.map(_ => "")
  }
}

with Parser = FakeParser {}, Log = FakeLog.new()

fn router_names(file_names: [Text]) -> List<Text> {
  read_routers(grants.readable("dumps"), file_names).map(router => router.name)
}

test "a router's name may have anything in it" {
  name: Text = each("edge-1.lon", "192.0.2.1", "a.dump", ".hidden", ".", " ", "Zürich 1", "a\nb")
  expect router_names(["{name}.dump"]) == [name]
  expect Parser.parse.calls.map(call => call.args.file_name) == ["{name}.dump"]
  expect Log.lines.is_empty()
}

test "any other file is skipped, with a warning if it's misnamed or isn't hidden" {
  hidden: List<Text> = [".DS_Store", ".a.dump.swp", ".b.dump.swp", ".dump"]
  expect router_names(hidden + ["a.DUMP", "a.dump.old", "b.dump", "dump"]) == ["b"]
  expect Log.lines == [
    "ssm-audit: .a.dump.swp: skipped, since it isn't named ROUTER.dump",
    "ssm-audit: .dump: skipped, since it isn't named ROUTER.dump",
    "ssm-audit: a.DUMP: skipped, since it isn't named ROUTER.dump",
    "ssm-audit: a.dump.old: skipped, since it isn't named ROUTER.dump",
    "ssm-audit: dump: skipped, since it isn't named ROUTER.dump",
  ]
}

test "a name is misnamed unless it lacks .dump, or begins with a dump's name" {
  dumps: List<Text> = ["a.dump", "b.dump.dump"]
  misnamed: Text = each("a.DUMP", "A.dump.1", "ab.dump~", "b.dump.gz", "c.dUmP", "c.dumpster")
  expect misnamed_dumps(dumps + [misnamed]) == [misnamed]

  other: Text = each("a.dump~", "a.dump.DUMP", "b.dump.dump.1", "c.dum", "dump")
  expect misnamed_dumps(dumps + [other]).is_empty()
}

test "a hidden name is misnamed too, unless it's a dump's name with at most one dot before it" {
  dumps: List<Text> = ["a.dump", ".h.dump"]
  misnamed: Text = each(".c.DUMP", ".dump", ".dump~", ".A.dump.1", "..a.dump.1", "...h.dump.1")
  expect misnamed_dumps(dumps + [misnamed]) == [misnamed]
  expect misnamed_dumps(dumps + ["h.dump.1", "_a.dump.1"]) == ["_a.dump.1", "h.dump.1"]

  other: Text = each(".a.dump.1", ".h.dump.1", "..h.dump.1", ".dum", ".")
  expect misnamed_dumps(dumps + [other]).is_empty()
}

test "a copy of a misnamed dump is misnamed too" {
  expect misnamed_dumps(["a.DUMP", "a.DUMP.bak"]) == ["a.DUMP", "a.DUMP.bak"]
}

test "misnamed dumps are in the order of their bytes, even those that aren't UTF-8" {
  low = system.decode_file_name([0x80]) + ".DUMP"
  high = system.decode_file_name([0xff]) + ".DUMP"
  expect misnamed_dumps(["a.DUMP", "é.DUMP", low, high]) == ["a.DUMP", low, "é.DUMP", high]
}
