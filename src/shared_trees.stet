// Finds shared-tree state inside the source-specific range.
import addr
import ./routes { Entry }

// A block of multicast addresses, such as 232.0.0.0/8.
pub type Range { pub readonly first: u32, pub readonly prefix_length: MulticastPrefixLength }
  // It starts on a multiple of its size, or `is_inside` would describe some other block.
  claim @first % (1 << (32 - @prefix_length)) == 0
  claim 224 <= @first / 0x100_0000 <= 239

type MulticastPrefixLength = Int where 4 <= it <= 32

// RFC 4607 sets this block aside for source-specific multicast.
pub const standard_range = Range { first: 0xe800_0000, prefix_length: 8 }

pub Range is Shown, FromText {
  misfit = "must be a multicast network, such as 232.0.0.0/8"

  fn text(self) -> Text { "{addr.Addr.v4(@first)}/{@prefix_length}" }

  fn read(text: Str) -> Range? {
    // The range is the network that was written, and every multicast network is accepted.
    claim if result is some(range) {
      addr.parse_net(text) is some(network)
        and network.first == :v4(range.first)
        and network.prefix_length == range.prefix_length
    }

    claim (result is not none)
      == (text.has('/')
        and addr.parse_net(text) is some(network)
        and network.first is :v4(first)
        and 224 <= first / 0x100_0000 <= 239
        and network.prefix_length >= 4)

    // An address alone would be read as a /32, and the audit would miss nearly everything.
    if not text.has('/') { return none }
    network = try addr.parse_net(text)
    :v4(first) = network.first else return none
    if not routes.is_multicast(first) { return none }
    Range { first, prefix_length: try MulticastPrefixLength.of(network.prefix_length) }
  }
}

// Whether the address is one of the 2^(32 - prefix length) that begin at the range's first.
pub spec fn is_inside(range: Range, address: u32) -> Bool {
  range.first <= address < range.first + (1 << (32 - range.prefix_length))
}

fn Range.contains(self, address: u32) -> Bool {
  claim result == is_inside(self, address)

  offset = Int(address) - Int(@first)
  offset >= 0 and offset >> (32 - @prefix_length) == 0
}

pub spec fn should_flag(range: Range, entry: Entry) -> Bool {
  entry.source is :wildcard and is_inside(range, entry.group)
}

// Returns the entries to flag, in their order.
pub fn flagged(entries: [Entry], range: Range) -> List<Entry> {
  claim result == entries.filter(entry => should_flag(range, entry))
  claim every entry in entries {
    if entry.source is :wildcard and is_inside(range, entry.group) { result.has(entry) }
  }

  claim every entry in result {
    entries.has(entry) and entry.source is :wildcard and is_inside(range, entry.group)
  }

  // With the standard range, nobody is told to remove a shared tree whose group isn't 232.x.x.x.
  claim if range == standard_range {
    every entry in result { entry.group / 0x100_0000 == 232 }
  }

  entries.filter(entry => entry.source is :wildcard and range.contains(entry.group))
}
