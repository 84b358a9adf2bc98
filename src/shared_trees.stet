// Finds shared-tree state inside the source-specific range, and wider trees that cover it.
import addr
import ./routes { Entry }

// A block of multicast addresses, such as 232.0.0.0/8.
pub type Range { pub readonly first: u32, pub readonly prefix_length: MulticastPrefixLength }
  // It starts on a multiple of its size, or `is_inside` would describe some other block.
  claim @first % (1 << (32 - @prefix_length)) == 0
  claim 224 <= @first / 0x100_0000 <= 239

type MulticastPrefixLength = Int where 4 <= it <= 32

// RFC 4607 sets this block aside for source-specific multicast.
pub const standard_range = Range { first: 0xe800_0000, prefix_length: 8 }

pub Range is Shown, FromText {
  misfit = "must be a multicast network, such as 232.0.0.0/8"

  fn text(self) -> Text { "{addr.Addr.v4(@first)}/{@prefix_length}" }

  fn read(text: Str) -> Range? {
    // The range is the network that was written, and every multicast network is accepted.
    claim if result is some(range) {
      addr.parse_net(text) is some(network)
        and network.first == :v4(range.first)
        and network.prefix_length == range.prefix_length
    }

    claim (result is not none)
      == (text.has('/')
        and addr.parse_net(text) is some(network)
        and network.first is :v4(first)
        and 224 <= first / 0x100_0000 <= 239
        and network.prefix_length >= 4)

    // An address alone would be read as a /32, and the audit would miss nearly everything.
    if not text.has('/') { return none }
    network = try addr.parse_net(text)
    :v4(first) = network.first else return none
    if not routes.is_multicast(first) { return none }
    Range { first, prefix_length: try MulticastPrefixLength.of(network.prefix_length) }
  }
}

// Whether the address is one of the 2^(32 - prefix length) that begin at the range's first.
pub spec fn is_inside(range: Range, address: u32) -> Bool {
  range.first <= address < range.first + (1 << (32 - range.prefix_length))
}

pub fn Range.contains(self, address: u32) -> Bool {
  claim result == is_inside(self, address)

  offset = Int(address) - Int(@first)
  offset >= 0 and offset >> (32 - @prefix_length) == 0
}

pub spec fn should_flag(range: Range, entry: Entry) -> Bool {
  entry.source is :wildcard and is_inside(range, entry.group)
}

// Returns the entries to flag, in their order.
pub fn flagged(entries: [Entry], range: Range) -> List<Entry> {
  claim result == entries.filter(entry => should_flag(range, entry))
  claim every entry in entries {
    if entry.source is :wildcard and is_inside(range, entry.group) { result.has(entry) }
  }

  claim every entry in result {
    entries.has(entry) and entry.source is :wildcard and is_inside(range, entry.group)
  }

  // With the standard range, nobody is told to remove a shared tree whose group isn't 232.x.x.x.
  claim if range == standard_range {
    every entry in result { entry.group / 0x100_0000 == 232 }
  }

  entries.filter(entry => entry.source is :wildcard and range.contains(entry.group))
}

// Whether the address has the same first `prefix_length` bits as the entry's group address.
pub spec fn is_in_prefix(entry: Entry, address: Int) -> Bool {
  0 <= entry.prefix_length <= 32
    and address >> (32 - entry.prefix_length) == Int(entry.group) >> (32 - entry.prefix_length)
}

// A prefix has no gaps, so it takes in the range if it has both of the range's ends.
pub spec fn is_wider(range: Range, entry: Entry) -> Bool {
  entry.source is :wildcard
    and not is_inside(range, entry.group)
    and is_in_prefix(entry, range.first)
    and is_in_prefix(entry, range.first + (1 << (32 - range.prefix_length)) - 1)
}

// No wildcard that shares an address with the range is passed over, and nothing else is picked.
pub proof fn overlap_is_flagged_or_wider(range: Range, entry: Entry) {
  require entry.is_valid()
  claim (should_flag(range, entry) or is_wider(range, entry))
    == (entry.source is :wildcard
      and any address: u32 { is_inside(range, address) and is_in_prefix(entry, address) })

  claim not (should_flag(range, entry) and is_wider(range, entry))

  prove every address: u32 {
    if entry.source is :wildcard and is_inside(range, address) and is_in_prefix(entry, address) {
      should_flag(range, entry) or is_wider(range, entry)
    }
  } by {
    prefixes_nest(range, entry, address)
  }
}

// If two prefixes share an address, one of them takes in the other.
proof fn prefixes_nest(range: Range, entry: Entry, address: u32) {
  claim if entry.source is :wildcard
      and is_inside(range, address)
      and is_in_prefix(entry, address) {
    should_flag(range, entry) or is_wider(range, entry)
  } by bits
}

fn Range.has_wider(self, entry: Entry) -> Bool {
  require entry.is_valid()
  claim result == is_wider(self, entry) by bits

  host_bits = 32 - entry.prefix_length
  entry.source is :wildcard
    and not @contains(entry.group)
    and entry.prefix_length < @prefix_length
    and Int(entry.group) >> host_bits == Int(@first) >> host_bits
}

// Whether the entry is flagged or wider.
pub fn Range.has_shared_tree(self, entry: Entry) -> Bool {
  require entry.is_valid()
  claim result == (should_flag(self, entry) or is_wider(self, entry))

  (entry.source is :wildcard and @contains(entry.group)) or @has_wider(entry)
}

// Returns the wider entries, in their order.
pub fn wider(entries: [Entry], range: Range) -> List<Entry> {
  proved require entries.all(entry => entry.is_valid())
  claim result == entries.filter(entry => is_wider(range, entry))

  entries.filter(entry => range.has_wider(entry))
}
