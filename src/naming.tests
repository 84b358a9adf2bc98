test "a name is misnamed unless it lacks .dump, or begins with a dump's name" {
  dumps: List<Text> = ["a.dump", "b.dump.dump"]
  misnamed: Text = each("a.DUMP", "A.dump.1", "ab.dump~", "b.dump.gz", "c.dUmP", "c.dumpster")
  expect misnamed_dumps(dumps + [misnamed]) == [misnamed]

  other: Text = each("a.dump~", "a.dump.DUMP", "b.dump.dump.1", "c.dum", "dump")
  expect misnamed_dumps(dumps + [other]).is_empty()
}

test "a hidden name is misnamed too, unless it's a dump's name with at most one dot before it" {
  dumps: List<Text> = ["a.dump", ".h.dump"]
  misnamed: Text = each(".c.DUMP", ".dump", ".dump~", ".A.dump.1", "..a.dump.1", "...h.dump.1")
  expect misnamed_dumps(dumps + [misnamed]) == [misnamed]
  expect misnamed_dumps(dumps + ["h.dump.1", "_a.dump.1"]) == ["_a.dump.1", "h.dump.1"]

  other: Text = each(".a.dump.1", ".h.dump.1", "..h.dump.1", ".dum", ".")
  expect misnamed_dumps(dumps + [other]).is_empty()
}

test "a copy of a misnamed dump is misnamed too" {
  expect misnamed_dumps(["a.DUMP", "a.DUMP.bak"]) == ["a.DUMP", "a.DUMP.bak"]
}

test "misnamed dumps are in the order of their bytes, even those that aren't UTF-8" {
  low = system.decode_file_name([0x80]) + ".DUMP"
  high = system.decode_file_name([0xff]) + ".DUMP"
  expect misnamed_dumps(["a.DUMP", "é.DUMP", low, high]) == ["a.DUMP", low, "é.DUMP", high]
}
