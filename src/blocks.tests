test "a block is read as it's printed" {
  expect Block.read("232.0.0.0/8") == standard_range
  expect "{standard_range}" == "232.0.0.0/8"
}

test "a block has to be an IPv4 multicast network" {
  expect Block.read(each("", "232.0.0.0", "232.0.0.0/33", "232.1.0.0/8")) is none
  expect Block.read(each("10.0.0.0/8", "224.0.0.0/3", "240.0.0.0/4", "ff30::/12")) is none
}
