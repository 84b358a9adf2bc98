import ./routers { sample_router }

test "a flagged entry is listed whatever its prefix length, and each time that it's repeated" {
  prefix_length = each(0..=32)
  entry = Entry { source: :wildcard, group: 0xe800_ff01, prefix_length, line: 9 }
  entries: List<Entry> = [entry, Entry { ..entry, line: 1000 }]
  router = sample_router("edge-1", [], entries)
  expect shared_tree_lines([router], blocks.standard_range, :flagged) == [
    "  edge-1",
    "    (*, 232.0.255.1/{prefix_length}) at line 9",
    "    (*, 232.0.255.1/{prefix_length}) at line 1000",
  ]
}

test joined_names {
  ["Zürich 1", "a.b"]      => "Zürich 1, a.b"
  ["a", "b\nc\u{1b}", "d"] => "a, b\u{fffd}c\u{fffd}, d"
}

test "a large count of ignored entries has commas" {
  entry = Entry { source: :wildcard, group: 0xefff_0001, prefix_length: 32, line: 1 }
  router = sample_router("edge-1", [], List.filled(602, entry))
  audit = Audit {
    folder: Contents { routers: [router, router], misnamed: [] },
    range: blocks.standard_range,
    ignored: Block.read("239.255.0.0/16"),
    inventory: none,
  }

  expect ignored_line(audit) == "Ignored 1,204 entries in 239.255.0.0/16.\n"
}
