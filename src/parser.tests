// These tests call the real Python parser, in its sandbox.
import grants

test "a dump's entries and rendezvous points arrive" {
  expect Parser.parse(grants.readable("testdata/example"), "core-1.dump") == Dump {
    anycast_rps: [0x0aff_0001],
    entries: [
      Entry { source: :wildcard, group: 0xef01_0101, prefix_length: 32, line: 3 },
      Entry { source: :host(0xc000_0209), group: 0xef01_0101, prefix_length: 32, line: 4 },
      Entry { source: :host(0xc000_020a), group: 0xef01_0101, prefix_length: 32, line: 5 },
    ],
    faults: [],
  }
}

test "a bad group, prefix length or source is a fault, and the good entry still arrives" {
  dump = Parser.parse(grants.readable("testdata/dump_format/bad-lines"), "edge-2.dump")
  expect dump.entries
    == [Entry { source: :wildcard, group: 0xe802_0202, prefix_length: 32, line: 4 }]
  expect dump.faults == [
    Fault { line: 1, reason: "the group isn't a multicast address" },
    Fault { line: 2, reason: "the prefix length isn't a number from 0 to 32" },
    Fault { line: 3, reason: "the source isn't a unicast address" },
    Fault { line: 5, reason: "expected (SOURCE, GROUP), anycast-rp (ADDRESS) or end" },
    Fault { line: none, reason: "there's no end line, so the dump may have been cut short" },
  ]
}

test "a file that's missing, or is a folder, is unreadable" {
  folder = grants.readable("testdata/example")
  expect Parser.parse(folder, "none.dump") fails Unreadable { reason: "No such file or directory" }
  expect Parser.parse(folder, ".") fails Unreadable { reason: "Not a regular file" }
}
