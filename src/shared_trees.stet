// Finds shared-tree state inside the source-specific range, and wider trees that cover it.
import ./blocks { Block }
import ./routers { Router }
import ./routes { Entry }

pub spec fn should_flag(range: Block, entry: Entry) -> Bool {
  entry.source is :wildcard and blocks.is_inside(range, entry.group)
}

pub spec fn has_nothing_to_flag(routers: [Router], range: Block) -> Bool {
  every router in routers {
    every entry in router.entries {
      not (entry.source is :wildcard and blocks.is_inside(range, entry.group))
    }
  }
}

// Returns the entries to flag, in their order.
pub fn flagged(entries: [Entry], range: Block) -> List<Entry> {
  claim result == entries.filter(entry => should_flag(range, entry))
  claim every entry in entries {
    if entry.source is :wildcard and blocks.is_inside(range, entry.group) { result.has(entry) }
  }

  claim every entry in result {
    entries.has(entry) and entry.source is :wildcard and blocks.is_inside(range, entry.group)
  }

  // With the standard range, nobody is told to remove a shared tree whose group isn't 232.x.x.x.
  claim if range == blocks.standard_range {
    every entry in result { entry.group / 0x100_0000 == 232 }
  }

  entries.filter(entry => entry.source is :wildcard and range.contains(entry.group))
}

// Whether the address has the same first `prefix_length` bits as the entry's group address.
pub spec fn is_in_prefix(entry: Entry, address: Int) -> Bool {
  0 <= entry.prefix_length <= 32
    and address >> (32 - entry.prefix_length) == Int(entry.group) >> (32 - entry.prefix_length)
}

// A prefix has no gaps, so it takes in the range if it has both of the range's ends.
pub spec fn is_wider(range: Block, entry: Entry) -> Bool {
  entry.source is :wildcard
    and not blocks.is_inside(range, entry.group)
    and is_in_prefix(entry, range.first)
    and is_in_prefix(entry, range.first + (1 << (32 - range.prefix_length)) - 1)
}

// No wildcard that shares an address with the range is passed over, and nothing else is picked.
pub proof fn overlap_is_flagged_or_wider(range: Block, entry: Entry) {
  require entry.is_valid()
  claim (should_flag(range, entry) or is_wider(range, entry))
    == (entry.source is :wildcard and any address: u32 {
      blocks.is_inside(range, address) and is_in_prefix(entry, address)
    })

  claim not (should_flag(range, entry) and is_wider(range, entry))

  prove every address: u32 {
    if entry.source is :wildcard
        and blocks.is_inside(range, address)
        and is_in_prefix(entry, address) {
      should_flag(range, entry) or is_wider(range, entry)
    }
  } by {
    prefixes_nest(range, entry, address)
  }
}

// If two prefixes share an address, one of them takes in the other.
proof fn prefixes_nest(range: Block, entry: Entry, address: u32) {
  claim if entry.source is :wildcard
      and blocks.is_inside(range, address)
      and is_in_prefix(entry, address) {
    should_flag(range, entry) or is_wider(range, entry)
  } by bits
}

fn is_wider_tree(range: Block, entry: Entry) -> Bool {
  require entry.is_valid()
  claim result == is_wider(range, entry) by bits

  host_bits = 32 - entry.prefix_length
  entry.source is :wildcard
    and not range.contains(entry.group)
    and entry.prefix_length < range.prefix_length
    and Int(entry.group) >> host_bits == Int(range.first) >> host_bits
}

pub fn is_flagged_or_wider(range: Block, entry: Entry) -> Bool {
  require entry.is_valid()
  claim result == (should_flag(range, entry) or is_wider(range, entry))

  (entry.source is :wildcard and range.contains(entry.group)) or is_wider_tree(range, entry)
}

// Returns the wider entries, in their order.
pub fn wider(entries: [Entry], range: Block) -> List<Entry> {
  proved require entries.all(entry => entry.is_valid())
  claim result == entries.filter(entry => is_wider(range, entry))

  entries.filter(entry => is_wider_tree(range, entry))
}
