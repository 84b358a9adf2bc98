// Reads and writes an inventory, which lists the routers and the anycast sets that each is in.
import addr
import io
import ./routers { Router }
import ./routes
import ./warnings { Fault }

// The addresses of each listed router's anycast sets, by its name.
pub data Inventory { sets: Map<Text, List<u32>> }

pub data Invalid { faults: List<Fault> }

type Line = blank | router(name: Text, sets: List<u32>) | end

table BadLine      | reason: Str {
  zero_byte        | "this has a zero byte, so part of the inventory may have been lost"
  line_break       | "this has a line break that isn't LF or CR LF"
  syntax           | "expected router NAME, router NAME anycast-rp ADDRESS... or end"
  bad_name         | "the name has white space, \"/\" or something that the report can't show"
  not_ipv4         | "a rendezvous point isn't an IPv4 address"
  not_unicast      | "a rendezvous point isn't a unicast address"
  repeated_address | "an address is given twice"
  repeated_router  | "this router is already listed"
  after_end        | "this comes after the end line"
}

const byte_order_mark = "\u{feff}"
const padding = ascii_set(" \t\r\u{b}\u{c}")
const separators = ascii_set(" \t")

pub fn can_hold_name(name: Str) -> Bool {
  not name.is_empty()
    and not name.chars.any(c => c.is_space() or c is '!' | '/' or c.is_unsafe_to_print())
}

// Whether anything but white space is on both sides of a line break. This has to agree with
// `without_comment` in legacy/route_dump.py, where U+001C to U+001F count as white space.
fn has_inner_break(line: [u8]) -> Bool {
  var has_begun = false, has_broken = false
  for c in line.utf8_lossy().chars {
    if c is '\u{b}'..='\r' | '\u{1c}'..='\u{1e}' | '\u{85}' | '\u{2028}' | '\u{2029}' {
      has_broken = has_begun
    } else if not c.is_space() and c != '\u{1f}' {
      if has_broken { return true }
      has_begun = true
    }
  }

  false
}

fn parse_name(word: [u8]) -> Text {
  claim if succeeds { result == word }

  name = word.utf8() else fail BadLine.bad_name
  if not can_hold_name(name) { fail BadLine.bad_name }
  name
}

fn parse_address(word: [u8]) -> u32 {
  claim succeeds == (addr.parse(word) is some(:v4(address)) and routes.is_unicast(address))
  claim if succeeds { addr.parse(word) == some(:v4(result)) }

  some(:v4(address)) = addr.parse(word) else fail BadLine.not_ipv4
  if not routes.is_unicast(address) { fail BadLine.not_unicast }
  address
}

fn parse_sets(words: [[u8]]) -> List<u32> {
  sets = words.map(word => parse_address(word))
  if Set.of(sets).size < sets.size { fail BadLine.repeated_address }
  sets
}

fn parse_line(line: [u8]) -> Line {
  // Either could be hiding a router in a comment.
  if line.has(0) { fail BadLine.zero_byte }
  if has_inner_break(line) { fail BadLine.line_break }

  (text, _) = line.cut('!')
  words = text.trim_chars(padding).split_in(separators).filter(word => not word.is_empty())
  match words {
    [] => :blank
    ["end"] => :end
    ["router", name] => :router(parse_name(name), [])
    ["router", name, "anycast-rp", _, ..] => :router(parse_name(name), parse_sets(words[3..]))
    else => fail BadLine.syntax
  }
}

fn lines_of(contents: [u8]) -> List<[u8]> {
  (contents.strip_prefix(byte_order_mark) else contents).split('\n').list()
}

// Whether the line is a good one, and any router on it is listed with just its sets.
spec fn is_kept(line: [u8], sets: Map<Text, List<u32>>) -> Bool {
  parse_line(line) returns parsed
    and if parsed is :router(name, given) { sets.get(name) == some(given) }
}

// Fails with every fault that it has.
pub fn parse(contents: [u8]) -> Inventory {
  // No line is passed over, and no router is made up.
  claim if succeeds {
    every line in lines_of(contents) { is_kept(line, result.sets) }
  }

  claim if succeeds {
    every name, given in result.sets {
      any line in lines_of(contents) { parse_line(line) returns :router(name, given) }
    }
  }

  claim if succeeds {
    not result.sets.is_empty() and any line in lines_of(contents) { parse_line(line) returns :end }
  }

  var sets = Map<Text, List<u32>>(), faults = List<Fault>(), has_ended = false
  lines = lines_of(contents)
  for at, line in lines {
    invariant if faults.is_empty() {
      every done in lines[..at] { is_kept(done, sets) }
    }

    invariant if has_ended {
      any done in lines[..at] { parse_line(done) returns :end }
    }

    {
      match parse_line(line) {
        :blank => {}
        _ if has_ended => fail BadLine.after_end
        :end => has_ended = true
        :router(name, _) if sets.has(name) => fail BadLine.repeated_router
        :router(name, addresses) => sets[name] = addresses
      }
    } catch e {
      faults.push(Fault { line: at + 1, reason: e.reason })
    }
  }

  if not has_ended {
    reason = "there's no end line, so the inventory may have been cut short"
    faults.push(Fault { line: none, reason })
  }

  if faults.is_empty() and sets.is_empty() {
    faults.push(Fault { line: none, reason: "it lists no router" })
  }

  if not faults.is_empty() { fail Invalid { faults } }
  Inventory { sets }
}

pub fn read(path: Path) -> Inventory {
  claim if succeeds {
    any io.read(from, _) returned contents { from == path and identical(result, parse(contents)) }
  }

  contents = io.read(path) catch e {
    fail Invalid { faults: [Fault { line: none, reason: "can't be read: {e.reason}" }] }
  }

  parse(contents)
}

fn sets_of(router: Router) -> List<u32> {
  claim every address: u32 { result.has(address) == router.anycast_rps.has(address) }
  claim every at in 1..result.size { result[at - 1] < result[at] }

  var sets = router.anycast_rps.sorted()
  sets.dedup()
  sets
}

// Lists the routers as they are, in their order.
pub fn of(routers: [Router]) -> Inventory {
  Inventory { sets: Map.of(routers, router => (router.name, sets_of(router))) }
}

// It only reads back if `can_hold_name` is true of every name.
pub fn Inventory.text(self) -> Text {
  var text = ""
  for name, sets in @sets {
    text += "router {name}"
    if not sets.is_empty() { text += " anycast-rp" }
    for address in sets { text += " {addr.Addr.v4(address)}" }
    text += "\n"
  }

  text + "end\n"
}
