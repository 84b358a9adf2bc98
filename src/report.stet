// Words what an audit finds, and gives its verdict.
import addr
import printf
import ./anycast { AnycastSet, Disagreement }
import ./audits { Audit }
import ./blocks { Block }
import ./differences { Difference, Finding }
import ./folder { Contents }
import ./gaps
import ./ignoring
import ./routers { Router }
import ./routes { Entry }
import ./shared_trees
import ./verdicts { Verdict }

pub data Report {
  text: Text,
  verdict: Verdict,
  missing: List<Text>,  // The inventory's routers that have no dump.
}

spec fn octets(address: u32) -> [u8] {
  "{address / 0x100_0000}.{address / 0x1_0000 % 256}.{address / 256 % 256}.{address % 256}"
}

fn dotted(address: u32) -> Text {
  claim result == octets(address)

  "{addr.Addr.v4(address)}"
}

// A router is named by its file, so a name could otherwise forge a line of the report.
fn joined_names(names: [Text]) -> Text {
  claim not result.has('\n')
  claim result == names.join(", ")
    or names.join(", ").chars.remaining().any(c => c.is_unsafe_to_print())

  // One odd name doesn't cost the others their place: only its unsafe characters are replaced.
  spec given = names.join(", ").chars.remaining()
  spec shown = result.chars.remaining()
  claim shown.size == given.size
    and every at, c in given { c.is_unsafe_to_print() or shown[at] == c }

  printf.replace_control_chars(names.join(", "))
}

pub spec fn entry_line(entry: Entry) -> [u8] {
  "    (*, " + octets(entry.group) + "/{entry.prefix_length}) at line {entry.line}"
}

// The two sections that list shared trees.
type TreeKind = flagged | wider

spec fn is_listed_as(kind: TreeKind, range: Block, entry: Entry) -> Bool {
  match kind {
    :flagged => shared_trees.should_flag(range, entry)
    :wider => shared_trees.is_wider(range, entry)
  }
}

// The router's name, and a line for each entry of this kind. There's nothing if it has none.
spec fn router_listing(router: Router, range: Block, kind: TreeKind) -> [[u8]] {
  entries = router.entries.filter(entry => is_listed_as(kind, range, entry))
  if entries.is_empty() {
    []
  } else {
    ["  " + joined_names([router.name])] + entries.map(entry_line)
  }
}

fn router_lines(router: Router, range: Block, kind: TreeKind) -> List<Text> {
  claim result == router_listing(router, range, kind)

  entries = match kind {
    :flagged => shared_trees.flagged(router.entries, range)
    :wider => shared_trees.wider(router.entries, range)
  }

  if entries.is_empty() { return [] }

  var lines: List<Text> = ["  {joined_names([router.name])}"]
  for entry in entries {
    lines.push("    (*, {dotted(entry.group)}/{entry.prefix_length}) at line {entry.line}")
  }

  lines
}

fn shared_tree_lines(routers: [Router], range: Block, kind: TreeKind) -> List<Text> {
  claim result == routers.flat_map(router => router_listing(router, range, kind))
  claim if kind is :flagged {
    result.is_empty() == shared_trees.has_nothing_to_flag(routers, range)
  }

  claim every router in routers {
    every entry in router.entries {
      if is_listed_as(kind, range, entry) { result.has(entry_line(entry)) }
    }
  }

  var lines = List<Text>()
  for at, router in routers {
    invariant lines == routers[..at].flat_map(done => router_listing(done, range, kind))

    lines.append(router_lines(router, range, kind))
  }

  lines
}

spec fn disagreement_line(found: Disagreement) -> [u8] {
  flow = "(" + octets(found.flow.source) + ", " + octets(found.flow.group) + ")"
  members = "known to "
    + joined_names(found.known_to)
    + "; missing from "
    + joined_names(found.missing_from)
  "    " + flow + " " + members
}

spec fn set_listing(set: AnycastSet) -> [[u8]] {
  ["  " + octets(set.address)] + set.disagreements.map(disagreement_line)
}

fn set_lines(set: AnycastSet) -> List<Text> {
  claim result == set_listing(set)

  var lines: List<Text> = ["  {dotted(set.address)}"]
  for found in set.disagreements {
    flow = "({dotted(found.flow.source)}, {dotted(found.flow.group)})"
    lines.push(
      "    {flow} known to {joined_names(found.known_to)}; missing from {joined_names(found.missing_from)}"
    )
  }

  lines
}

fn anycast_lines(routers: [Router], ignored: Block?) -> List<Text> {
  claim result == anycast.disagreeing_sets(routers, ignored).flat_map(set_listing)
  claim result.is_empty() == anycast.disagreeing_sets(routers, ignored).is_empty()
  claim every set in anycast.disagreeing_sets(routers, ignored) {
    every found in set.disagreements { result.has(disagreement_line(found)) }
  }

  sets = anycast.disagreeing_sets(routers, ignored)
  var lines = List<Text>()
  for set in sets { lines.append(set_lines(set)) }
  lines
}

spec fn section_text(title: [u8], lines: [[u8]]) -> [u8] {
  title + ":" + if lines.is_empty() { " none\n" } else { "\n" + lines.join("\n") + "\n" }
}

proof fn join_has_each_line(lines: [[u8]]) {
  claim every line in lines { lines.join("\n").contains(line) }
}

fn section(title: Str, lines: [Text]) -> Text {
  claim result == section_text(title, lines)
  claim every line in lines { result.contains(line) }

  proof join_has_each_line(lines)

  if lines.is_empty() { "{title}: none\n" } else { "{title}:\n{lines.join("\n")}\n" }
}

spec fn block_text(block: Block) -> [u8] { octets(block.first) + "/{block.prefix_length}" }

spec fn wider_section_text(routers: [Router], range: Block) -> [u8] {
  lines = routers.flat_map(router => router_listing(router, range, :wider))
  if lines.is_empty() { return "" }
  section_text("Routers with a wider shared tree that covers " + block_text(range), lines)
}

// Unlike the other sections, this one is left out if it's empty.
fn wider_section(routers: [Router], range: Block) -> Text {
  claim result == wider_section_text(routers, range)
  claim every router in routers {
    every entry in router.entries {
      if shared_trees.is_wider(range, entry) { result.contains(entry_line(entry)) }
    }
  }

  lines = shared_tree_lines(routers, range, :wider)
  if lines.is_empty() { return "" }
  section("Routers with a wider shared tree that covers {range}", lines)
}

spec fn finding_line(finding: Finding) -> [u8] {
  match finding {
    :no_dump => "    has no dump"
    :unlisted => "    isn't in the inventory"
    :should_be_in(address) => "    should be in anycast set " + octets(address)
    :should_not_be_in(address) => "    shouldn't be in anycast set " + octets(address)
    :not_compared_in(address) => "    wasn't compared in anycast set " + octets(address)
  }
}

spec fn difference_listing(difference: Difference) -> [[u8]] {
  ["  " + joined_names([difference.name])] + difference.findings.map(finding_line)
}

fn describe(finding: Finding) -> Text {
  claim "    " + result == finding_line(finding)

  match finding {
    :no_dump => "has no dump"
    :unlisted => "isn't in the inventory"
    :should_be_in(address) => "should be in anycast set {dotted(address)}"
    :should_not_be_in(address) => "shouldn't be in anycast set {dotted(address)}"
    :not_compared_in(address) => "wasn't compared in anycast set {dotted(address)}"
  }
}

fn difference_lines(difference: Difference) -> List<Text> {
  claim result == difference_listing(difference)

  var lines: List<Text> = ["  {joined_names([difference.name])}"]
  for finding in difference.findings { lines.push("    {describe(finding)}") }
  lines
}

spec fn inventory_section_text(differing: [Difference]) -> [u8] {
  section_text("Routers that differ from the inventory", differing.flat_map(difference_listing))
}

fn inventory_section(differing: [Difference]) -> Text {
  claim result == inventory_section_text(differing)

  var lines = List<Text>()
  for at, difference in differing {
    invariant lines == differing[..at].flat_map(difference_listing)

    lines.append(difference_lines(difference))
  }

  section("Routers that differ from the inventory", lines)
}

spec fn ignored_line_text(audit: Audit) -> [u8] {
  ignored = audit.ignored else return ""
  count = audit.folder.routers.sum(router => {
    router.entries.count(entry => ignoring.is_left_out(audit.range, ignored, entry))
  })

  entries = decimal_with_commas(count) + if count == 1 { " entry" } else { " entries" }
  "Ignored " + entries + " in " + block_text(ignored) + ".\n"
}

fn ignored_line(audit: Audit) -> Text {
  claim result == ignored_line_text(audit)

  ignored = audit.ignored else return ""
  count = ignoring.left_out_count(audit.folder.routers, audit.range, ignored)
  "Ignored {count.with_noun("entry", "entries")} in {ignored}.\n"
}

spec fn summary_text(audit: Audit) -> [u8] {
  count = audit.folder.routers.size
  noun = if count == 1 { " router" } else { " routers" }
  "Audited " + decimal_with_commas(count) + noun + ".\n" + ignored_line_text(audit)
}

fn summary(audit: Audit) -> Text {
  claim result == summary_text(audit)

  "Audited {audit.folder.routers.size.with_noun("router", "routers")}.\n" + ignored_line(audit)
}

spec fn incomplete_line(reason: [u8], names: [Text]) -> [u8] {
  if names.is_empty() { return "" }
  "The audit is incomplete, since " + reason + ": " + joined_names(names) + "\n"
}

// The reasons are spelled out again, so that a slip in gaps.stet can't change them here.
spec fn gaps_text(folder: Contents, missing: [Text]) -> [u8] {
  damaged = folder.routers.filter(router => not router.is_intact).map(router => router.name)
  incomplete_line("these dumps are damaged or unreadable", damaged)
    + incomplete_line("these files look like dumps but were skipped", folder.misnamed)
    + incomplete_line("these routers have no dump", missing)
}

// There are none if the audit is complete.
fn gap_lines(folder: Contents, missing: [Text]) -> Text {
  claim result == gaps_text(folder, missing)
  claim result.is_empty() == gaps.find(folder, missing).is_empty()

  var text = ""
  for gap in gaps.find(folder, missing) {
    text += "The audit is incomplete, since {gap.reason}: {joined_names(gap.names)}\n"
  }

  text
}

// The sections that don't depend on an inventory, where `sets` are those whose members disagree.
spec fn dump_sections_text(routers: [Router], range: Block, sets: [AnycastSet]) -> [u8] {
  title = "Routers with shared-tree state in " + block_text(range)
  section_text(title, routers.flat_map(router => router_listing(router, range, :flagged)))
    + wider_section_text(routers, range)
    + section_text("Anycast RP sets whose members disagree", sets.flat_map(set_listing))
}

// The whole report, where `sets` are those whose members disagree, and `differing` are the routers
// that differ from the inventory.
pub spec fn report_text(audit: Audit, sets: [AnycastSet], differing: [Difference]) -> [u8] {
  dump_sections_text(audit.folder.routers, audit.range, sets)
    + (if audit.inventory is none { "" } else { inventory_section_text(differing) })
    + summary_text(audit)
    + gaps_text(audit.folder, differences.missing_routers(differing))
}

pub fn of(audit: Audit) -> Report {
  spec audited = audit.folder.routers
  spec sets = anycast.disagreeing_sets(audited, audit.ignored)
  claim result.text == report_text(audit, sets, audit.differing())

  // Whatever the layout, no flagged or wider entry and no disagreement is left out of the text.
  claim every router in audited {
    every entry in router.entries {
      if shared_trees.should_flag(audit.range, entry) { result.text.contains(entry_line(entry)) }
    }
  }

  claim every router in audited {
    every entry in router.entries {
      if shared_trees.is_wider(audit.range, entry) { result.text.contains(entry_line(entry)) }
    }
  }

  claim every set in sets {
    every found in set.disagreements { result.text.contains(disagreement_line(found)) }
  }

  claim (result.verdict is :incomplete)
    == (audited.any(router => not router.is_intact)
      or not audit.folder.misnamed.is_empty()
      or differences.has_missing(audit.differing()))
  claim (result.verdict is :clean)
    == (audited.all(router => router.is_intact)
      and audit.folder.misnamed.is_empty()
      and shared_trees.has_nothing_to_flag(audited, audit.range)
      and sets.is_empty()
      and audit.differing().is_empty())

  // No audit passes for clean while members disagree on a group that isn't ignored.
  claim if result.verdict is :clean {
    every address: u32 {
      every flow: anycast.Flow {
        if anycast.is_disputed(audited, address, flow) {
          ignoring.is_ignored(audit.ignored, flow.group)
        }
      }
    }
  }

  routers = audit.folder.routers
  trees = shared_tree_lines(routers, audit.range, :flagged)
  disagreements = anycast_lines(routers, audit.ignored)
  differing = audit.differing()
  missing = differences.missing_routers(differing)
  ending = gap_lines(audit.folder, missing)

  var text = section("Routers with shared-tree state in {audit.range}", trees)
  text += wider_section(routers, audit.range)
  text += section("Anycast RP sets whose members disagree", disagreements)
  if audit.inventory is not none { text += inventory_section(differing) }
  text += summary(audit)
  text += ending

  is_complete = ending.is_empty()
  is_clean = trees.is_empty() and disagreements.is_empty() and differing.is_empty()
  verdict: Verdict = if not is_complete {
    :incomplete
  } else if is_clean {
    :clean
  } else {
    :has_findings
  }

  Report { text, verdict, missing }
}

// An inventory leaves every line of the report as it was, and never lowers the exit code.
pub proof fn inventory_only_adds(audit: Audit) {
  require audit.inventory is not none

  spec plain = of(Audit { ..audit, inventory: none })
  spec checked = of(audit)
  spec sets = anycast.disagreeing_sets(audit.folder.routers, audit.ignored)
  spec sections = dump_sections_text(audit.folder.routers, audit.range, sets)
  spec ending = summary_text(audit) + gaps_text(audit.folder, [])
  claim plain.text == sections + ending and sections.ends_with("\n") and ending.ends_with("\n")
  claim checked.text.starts_with(sections + inventory_section_text(audit.differing()) + ending)
  claim checked.verdict.exit_code >= plain.verdict.exit_code
}

// An ignored block neither hides that an audit is incomplete, nor makes it so.
pub proof fn ignoring_keeps_incomplete(audit: Audit) {
  claim (of(audit).verdict is :incomplete)
    == (of(Audit { ..audit, ignored: none }).verdict is :incomplete)
}
