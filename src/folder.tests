import system { FakeLog }
import ./parser { Unreadable }

type FakeParser {}

FakeParser is Parser {
  fn parse(self, _folder: grants.Readable, _file_name: Str) -> Dump fails Unreadable {
    Dump { anycast_rps: [], entries: [], faults: [] }
  }

  fn versions(self, _folder: grants.Readable, file_names: [Text]) -> List<Text> {
    file_names.map(_ => "")
  }
}

with Parser = FakeParser {}, Log = FakeLog.new()

fn router_names(file_names: [Text]) -> List<Text> {
  read(grants.readable("dumps"), file_names).routers.map(router => router.name)
}

test "a router's name may have anything in it" {
  name: Text = each("edge-1.lon", "192.0.2.1", "a.dump", ".hidden", ".", " ", "Zürich 1", "a\nb")
  expect router_names(["{name}.dump"]) == [name]
  expect Parser.parse.calls.map(call => call.args.file_name) == ["{name}.dump"]
  expect Log.lines.is_empty()
}

test "any other file is skipped, with a warning if it's misnamed or isn't hidden" {
  hidden: List<Text> = [".DS_Store", ".a.dump.swp", ".b.dump.swp", ".dump"]
  expect router_names(hidden + ["a.DUMP", "a.dump.old", "b.dump", "dump"]) == ["b"]
  expect Log.lines == [
    "ssm-audit: .a.dump.swp: skipped, since it isn't named ROUTER.dump",
    "ssm-audit: .dump: skipped, since it isn't named ROUTER.dump",
    "ssm-audit: a.DUMP: skipped, since it isn't named ROUTER.dump",
    "ssm-audit: a.dump.old: skipped, since it isn't named ROUTER.dump",
    "ssm-audit: dump: skipped, since it isn't named ROUTER.dump",
  ]
}
