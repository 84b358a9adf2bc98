import ./differences
import ./routers { sample_router }

const sample = """
  ! London
  router core-1 anycast-rp 10.255.0.12 10.255.0.2

  router edge-1    ! in no set
  end
  """

fn sample_inventory() -> Inventory {
  Inventory { sets: Map.of_pairs([("core-1", [0x0aff_000c, 0x0aff_0002]), ("edge-1", [])]) }
}

fn faults_in(contents: [u8]) -> List<Fault> {
  _ = parse(contents) catch e { return e.faults }
  []
}

fn bad_line(line: Size, problem: BadLine) -> Fault { Fault { line, reason: problem.reason } }

test "an inventory gives each router its sets" { expect parse(sample) == sample_inventory() }

test "a byte-order mark, tabs and what a dump allows at a line's ends make no difference" {
  line_end = each("\n", "\r\n", "\r\r\n", "\n\r", "\n\u{c}", " \u{b}\n\t")
  text = sample.replace(" ", each(" ", "\t", " \t ")).replace("\n", line_end)
  expect parse(each("", "\u{feff}") + text + each("", "\n", "\n! checked\n")) == sample_inventory()
}

test "a comment needn't be UTF-8, or have a space before it" {
  expect parse(concat(["router a!", [0xff], "\nend!"])).sets.keys() == ["a"]
}

test "a name may be a keyword, and is kept exactly" {
  name: Text = each("end", "router", "anycast-rp", "Core", ".", "a.dump", "Zürich", "\u{fffd}")
  expect parse("router {name}\nrouter core\nend").sets.keys() == [name, "core"]
}

test parse_line {
  "router a anycast-rp 1.0.0.0 223.255.255.255" => :router("a", [0x0100_0000, 0xdfff_ffff])
  " \t! router a"                               => :blank
}

test "a bad line is refused, with its number" {
  (line, problem): (Str, BadLine) = each(
    ("router", :syntax),
    ("Router b", :syntax),
    ("router b c", :syntax),
    ("router b!c\tanycast-rp\0", :zero_byte),
    ("router b anycast-rp", :syntax),
    ("router b anycast-rp ! 10.0.0.1", :syntax),
    ("router b 10.0.0.1", :syntax),
    ("router\u{a0}b", :syntax),
    ("\u{feff}router b", :syntax),
    ("end now", :syntax),
    ("router london/b", :bad_name),
    ("router b\u{a0}", :bad_name),
    ("router b\u{3000}c", :bad_name),
    ("router b\u{1b}", :bad_name),
    ("router b\u{202e}", :bad_name),
    ("router b\u{10feff}", :bad_name),
    ("router b anycast-rp (10.0.0.1)", :not_ipv4),
    ("router b anycast-rp 10.0.0.01", :not_ipv4),
    ("router b anycast-rp 10.0.0.256", :not_ipv4),
    ("router b anycast-rp 10.0.1", :not_ipv4),
    ("router b anycast-rp ::ffff:10.0.0.1", :not_ipv4),
    ("router b anycast-rp 10.0.0.1 anycast-rp 10.0.0.2", :not_ipv4),
    ("router b anycast-rp 0.255.255.255", :not_unicast),
    ("router b anycast-rp 10.0.0.1 224.0.0.0", :not_unicast),
    ("router b anycast-rp 10.0.0.1 10.0.0.2 10.0.0.1", :repeated_address),
    ("router a anycast-rp 10.0.0.1", :repeated_router),
  )

  expect faults_in("router a\n\n{line}\nend\n") == [bad_line(3, problem)]
}

test "a name that isn't UTF-8 is refused" {
  expect faults_in(concat(["router a", [0xff], "\nend\n"])) == [bad_line(1, :bad_name)]
}

test "no other line break can hide a router in a comment, or separate words" {
  odd = each("\r", "\u{b}", "\u{c}", "\u{1c}", "\u{1d}", "\u{1e}", "\u{85}", "\u{2028}", "\u{2029}")
  line = each("! spare{odd} router b", "router{odd}b")
  expect faults_in("router a\n{line}\nend\n") == [bad_line(2, :line_break)]
}

test "only comments may follow the end, and every fault is reported" {
  expect faults_in("hello\nrouter a\nend\n! fine\nrouter b\nend\n")
    == [bad_line(1, :syntax), bad_line(5, :after_end), bad_line(6, :after_end)]
}

test "an inventory that lists no router is refused" {
  expect faults_in("! router a\nend\n") == [Fault { line: none, reason: "it lists no router" }]
}

test "an inventory that's cut short anywhere is refused" {
  reason = "there's no end line, so the inventory may have been cut short"
  expect faults_in(sample.bytes[..each(0..sample.size)]).last() == Fault { line: none, reason }
}

// The parser returns no other address for a set.
type Unicast = u32 where 0x0100_0000 <= it < 0xe000_0000

test "a written inventory reads back just if it can hold the name, and then shows no difference" (
  name: Text,
  sets: List<Unicast>,
  is_first: Bool,
) {
  drawn = sample_router(name, sets.map(set => u32(set)))
  other = sample_router("{name}-2", [0x0aff_0001])
  all: List<Router> = if is_first { [drawn, other] } else { [other, drawn] }
  read_back = parse(of(all).text()) catch _ {
    expect not can_hold_name(name)
    return
  }

  expect differences.find(all, read_back).is_empty() == can_hold_name(name)
}
