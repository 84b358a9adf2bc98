import ./blocks { standard_range }

fn is_flagged(source: routes.Source, group: u32, prefix_length: Int, range: Block) -> Bool {
  not flagged([Entry { source, group, prefix_length, line: 1 }], range).is_empty()
}

test "a wildcard is flagged up to the range's edges, and no further" {
  expect is_flagged(:wildcard, each(0xe800_0000, 0xe8ff_ffff), 32, standard_range)
  expect not is_flagged(:wildcard, each(0xe7ff_ffff, 0xe900_0000), 32, standard_range)
}

test "an entry that names its source isn't flagged" {
  expect not is_flagged(:host(0xc000_0209), 0xe801_0101, 32, standard_range)
}

test "only the group's address counts, whatever its prefix length" {
  expect is_flagged(:wildcard, 0xe800_0000, 5, standard_range)
  expect not is_flagged(:wildcard, 0xe000_0000, 4, standard_range)
}

test "the widest and the narrowest range" {
  widest = Block.read("224.0.0.0/4") else panic("it's a range")
  expect is_flagged(:wildcard, each(0xe000_0000, 0xefff_ffff), 32, widest)

  narrowest = Block.read("239.1.1.1/32") else panic("it's a range")
  expect is_flagged(:wildcard, 0xef01_0101, 32, narrowest)
  expect not is_flagged(:wildcard, each(0xef01_0100, 0xef01_0102), 32, narrowest)
}

fn is_found_wider(source: routes.Source, group: u32, prefix_length: Int, range: Str) -> Bool {
  entry = Entry { source, group, prefix_length, line: 1 }
  if not entry.is_valid() { panic("the test's entry is invalid") }
  not wider([entry], Block.read(range) else panic("it's a range")).is_empty()
}

test "a wildcard outside the range is wider once its prefix is short enough to take the range in" {
  length = each(0..=32)
  expect is_found_wider(:wildcard, 0xe909_0909, length, "232.0.0.0/8") == (length <= 7)
  expect is_found_wider(:wildcard, 0xe7ff_ffff, length, "232.0.0.0/8") == (length <= 4)
  expect is_found_wider(:wildcard, 0xe800_0000, length, "232.1.0.0/16") == (length <= 15)
  expect is_found_wider(:wildcard, 0xe801_0100, length, "232.1.1.1/32") == (length <= 31)
}

test "an entry isn't wider if its group is inside the range, or it names its source" {
  length = each(0..=32)
  expect not is_found_wider(:wildcard, 0xe800_0000, length, "232.0.0.0/8")
  expect not is_found_wider(:wildcard, 0xefff_ffff, length, "224.0.0.0/4")
  expect not is_found_wider(:host(0xc000_0209), 0xe000_0000, length, "232.0.0.0/8")
}
