// A block of multicast addresses, such as 232.0.0.0/8. An audit has the source-specific one, which
// is always called `range`, and may have one to leave out, which is called `ignored`.
import addr
import ./routes

pub type Block { pub readonly first: u32, pub readonly prefix_length: MulticastPrefixLength }
  // It starts on a multiple of its size, or `is_inside` would describe some other block.
  claim @first % (1 << (32 - @prefix_length)) == 0
  claim 224 <= @first / 0x100_0000 <= 239

type MulticastPrefixLength = Int where 4 <= it <= 32

// RFC 4607 sets this block aside for source-specific multicast.
pub const standard_range = Block { first: 0xe800_0000, prefix_length: 8 }

pub Block is Shown, FromText {
  misfit = "must be a multicast network, such as 232.0.0.0/8"

  fn text(self) -> Text { "{addr.Addr.v4(@first)}/{@prefix_length}" }

  fn read(text: Str) -> Block? {
    // The block is the network that was written, and every multicast network is accepted.
    claim if result is some(block) {
      addr.parse_net(text) is some(network)
        and network.first == :v4(block.first)
        and network.prefix_length == block.prefix_length
    }

    claim (result is not none)
      == (text.has('/')
        and addr.parse_net(text) is some(network)
        and network.first is :v4(first)
        and 224 <= first / 0x100_0000 <= 239
        and network.prefix_length >= 4)

    // An address alone would be read as a /32, and the audit would miss nearly everything.
    if not text.has('/') { return none }
    network = try addr.parse_net(text)
    :v4(first) = network.first else return none
    if not routes.is_multicast(first) { return none }
    Block { first, prefix_length: try MulticastPrefixLength.of(network.prefix_length) }
  }
}

// Whether the address is one of the 2^(32 - prefix length) that begin at the block's first.
pub spec fn is_inside(block: Block, address: u32) -> Bool {
  block.first <= address < block.first + (1 << (32 - block.prefix_length))
}

pub fn Block.contains(self, address: u32) -> Bool {
  claim result == is_inside(self, address)

  offset = Int(address) - Int(@first)
  offset >= 0 and offset >> (32 - @prefix_length) == 0
}
