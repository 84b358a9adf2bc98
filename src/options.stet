// The command line. The comments on Options and its fields are the text of `--help`.
import cli
import ./blocks { Block }

// Audits a folder of route-table dumps, each named ROUTER.dump, for shared-tree state inside the
// source-specific range, and for anycast RP sets whose members disagree. Exits with 0 if all is
// well, 1 if anything is flagged, and 2 if the audit is incomplete.
pub data Options {
  folder: cli.File,
  range: Block = blocks.standard_range,  // the source-specific range
  ignored: Block?,  // leave out the groups in NETWORK, except for shared trees that meet the range
  inventory: cli.File?,  // also check that the routers and their anycast sets are those in FILE
  print_inventory: Bool,  // print the folder's inventory in place of a report
}

pub Options is cli.Cli {
  folder as "FOLDER",
  range as "--range NETWORK",
  ignored as "--ignore NETWORK",
  inventory as "--inventory FILE"
}
