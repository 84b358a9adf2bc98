fn entry(source: Source, group: u32, prefix_length: Int) -> Entry {
  Entry { source, group, prefix_length, line: 1 }
}

test "a group has to be multicast" {
  expect entry(:wildcard, each(0xe000_0000, 0xefff_ffff), 32).is_valid()
  expect not entry(:wildcard, each(0, 0xdfff_ffff, 0xf000_0000), 32).is_valid()
}

test "a prefix length has to be from 0 to 32" {
  expect entry(:wildcard, 0xe800_0000, each(0, 32)).is_valid()
  expect not entry(:wildcard, 0xe800_0000, each(-1, 33)).is_valid()
}

test "a source has to be unicast" {
  expect entry(:host(each(0x0100_0000, 0xdfff_ffff)), 0xe800_0000, 32).is_valid()
  bad_source: u32 = each(0, 0x00ff_ffff, 0xe000_0000, 0xf000_0000, 0xffff_ffff)
  expect not entry(:host(bad_source), 0xe800_0000, 32).is_valid()
}
