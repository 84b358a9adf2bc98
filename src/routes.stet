// What a route entry is, and which entries make sense. An address is an IPv4 address as one number.

pub type Source = wildcard | host(u32)

// One line of a router's route table. Only `is_valid` says whether it makes sense.
pub data Entry { source: Source, group: u32, prefix_length: Int, line: Size }

pub fn is_multicast(address: u32) -> Bool {
  // These are 224.0.0.0 to 239.255.255.255.
  claim result == (224 <= address / 0x100_0000 <= 239)

  address >> 28 == 0xe
}

pub fn is_unicast(address: u32) -> Bool {
  // This leaves out 0.0.0.0/8, multicast, and 240.0.0.0/4, which has the broadcast address.
  claim result == (1 <= address / 0x100_0000 <= 223)

  0x0100_0000 <= address < 0xe000_0000
}

pub fn Entry.is_valid(self) -> Bool {
  // The parser's guard and Router's claim both call this, so neither would notice a slip in it.
  claim result
    == (224 <= @group / 0x100_0000 <= 239
      and 0 <= @prefix_length <= 32
      and if @source is :host(address) { 1 <= address / 0x100_0000 <= 223 })

  has_valid_source = match @source {
    :wildcard => true
    :host(address) => is_unicast(address)
  }

  has_valid_source and is_multicast(@group) and 0 <= @prefix_length <= 32
}
