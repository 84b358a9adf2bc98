// ssm-audit [--range NETWORK] [--ignore NETWORK] [--inventory FILE | --print-inventory] FOLDER
import cli
import grants
import io
import system
import ./anycast
import ./audits { Audit }
import ./blocks { Block }
import ./changes
import ./differences
import ./folder { Contents }
import ./gaps
import ./inventories { Inventory }
import ./naming
import ./parser { Parser }
import ./report { Verdict }
import ./routers { Router }
import ./shared_trees
import ./warnings { warn, warn_of_faults }

// Audits a folder of route-table dumps, each named ROUTER.dump, for shared-tree state inside the
// source-specific range, and for anycast RP sets whose members disagree. Exits with 0 if all is
// well, 1 if anything is flagged, and 2 if the audit is incomplete.
data Options {
  folder: cli.File,
  range: Block = blocks.standard_range,  // the source-specific range
  ignored: Block?,  // leave out the groups in NETWORK, except for shared trees that meet the range
  inventory: cli.File?,  // also check that the routers and their anycast sets are those in FILE
  print_inventory: Bool,  // print the folder's inventory in place of a report
}

Options is cli.Cli {
  folder as "FOLDER",
  range as "--range NETWORK",
  ignored as "--ignore NETWORK",
  inventory as "--inventory FILE"
}

fn give_up(reason: LogLine) -> u8 {
  io.report(Verdict.incomplete.exit_code, "ssm-audit: {reason}")
}

// Whether the audit's report is all that was printed, and this is its exit code.
spec fn has_reported(audit: Audit, exit_code: u8) -> Bool {
  routers = audit.folder.routers
  differing = if audit.inventory is some(listed) { differences.find(routers, listed) } else { [] }
  sets = anycast.disagreeing_sets(routers, audit.ignored)
  is_clean = shared_trees.has_nothing_to_flag(routers, audit.range)
    and sets.is_empty()
    and differing.is_empty()
  is_incomplete = routers.any(router => not router.is_intact)
    or not audit.folder.misnamed.is_empty()
    or differences.has_missing(differing)
  io.printed() == report.report_text(audit, sets, differing)
    and exit_code == if is_incomplete { 2 } else if is_clean { 0 } else { 1 }
}

// The same, for the range, and any ignored block and inventory, that the options name.
spec fn has_audited(options: Options, contents: Contents, exit_code: u8) -> Bool {
  plain = Audit {
    folder: contents,
    range: options.range,
    ignored: options.ignored,
    inventory: none,
  }

  if options.inventory is some(file) {
    last inventories.read(path) returned inventory
      and path == file.path()
      and has_reported(Audit { ..plain, inventory }, exit_code)
  } else {
    has_reported(plain, exit_code)
  }
}

// Whether the parser read this dump in full, and it has no wildcard inside the range.
spec fn was_found_clean(file_name: [u8], range: Block) -> Bool {
  any Parser.parse(_, parsed) returned dump {
    parsed == file_name
      and dump.faults.is_empty()
      and every entry in dump.entries { not shared_trees.should_flag(range, entry) }
  }
}

spec fn was_read_in_full(file_name: [u8]) -> Bool {
  any Parser.parse(_, parsed) returned dump { parsed == file_name and dump.faults.is_empty() }
}

// Whether these dumps allow an exit code of 0 or 1 under the inventory.
spec fn meets_inventory(routers: [Router], inventory: Inventory, exit_code: u8) -> Bool {
  (every name, _ in inventory.sets { was_read_in_full(name + ".dump") })
    and (exit_code == 1 or differences.is_as_listed(routers, inventory))
}

fn refuse_to_print(reason: Str, names: [Text]) -> u8 {
  give_up(system.unquoted_line("no inventory was printed, since {reason}: {names.join(", ")}"))
}

spec fn is_printable(contents: Contents) -> Bool {
  contents.misnamed.is_empty() and every router in contents.routers {
    router.is_intact and inventories.can_hold_name(router.name)
  }
}

// Whether these routers' inventory is all that was printed, or else it was rightly refused.
spec fn has_printed_inventory(contents: Contents, exit_code: u8) -> Bool {
  if is_printable(contents) {
    exit_code == 0 and io.printed() == inventories.of(contents.routers).text()
  } else {
    exit_code == 2 and io.printed() == ""
  }
}

fn print_inventory(contents: Contents) -> u8 {
  claim if not is_printable(contents) { result == 2 and io.printed() == "" }
  claim if is_printable(contents) { result == 0 or (result == 2 and io.write_stdout failed _) }

  claim if result == 0 { has_printed_inventory(contents, result) }

  if gaps.find(contents, []).first() is some(gap) { return refuse_to_print(gap.reason, gap.names) }

  routers = contents.routers
  unfit = routers.map(router => router.name).filter(name => not inventories.can_hold_name(name))
  prove unfit.is_empty() == every router in routers { inventories.can_hold_name(router.name) }
  if not unfit.is_empty() { return refuse_to_print("it can't hold these names", unfit) }

  io.write_stdout(inventories.of(routers).text()) catch e {
    return give_up("the inventory was cut short: {e}")
  }

  0
}

fn warn_of_missing(names: [Text]) {
  for name in names {
    warn("{naming.dump_of(name)}: missing, though its router is in the inventory")
  }
}

fn print_report(audit: Audit) -> u8 {
  spec routers = audit.folder.routers
  claim if io.write_stdout failed _ { result == 2 }
  claim if io.write_stdout never failed { has_reported(audit, result) }
  claim if result != 2 { folder.is_whole(audit.folder) }
  claim if result == 0 { shared_trees.has_nothing_to_flag(routers, audit.range) }
  claim if result != 2 and audit.inventory is some(listed) {
    (every name, _ in listed.sets { differences.has_dump(routers, name) })
      and (result == 1 or differences.is_as_listed(routers, listed))
  }

  outcome = report.of(audit)
  if audit.inventory is some(listed) {
    prove if outcome.verdict is not :incomplete {
      every name, _ in listed.sets { not differences.is_true_of(routers, listed, name, :no_dump) }
    }

    if outcome.verdict is :clean {
      proof differences.none_means_as_listed(routers, listed)
    }
  }

  warn_of_missing(outcome.missing)
  io.write_stdout(outcome.text) catch e { return give_up("the report was cut short: {e}") }
  outcome.verdict.exit_code
}

fn main() -> u8 {
  claim never uses files except [files.read]
  claim never uses programs
  claim never uses Parser.parse except [folder.read_router]

  // A bad entry stops the run, so nothing is printed until the last dump has been parsed.
  claim before folder.read_router(_, _, _) { io.printed() == "" }

  // The dumps are read once, by the names that the run began with.
  claim before changes.read_watching(path, _, file_names) {
    io.list_names.calls.size == 1 and io.list_names(path) returned file_names
  }

  // No audit passes for complete unless the dumps were the same before the reading and after it.
  claim before folder.read_router(_, _, _) { changes.look_at returned _ }
  claim after folder.read_router returned _ { io.list_names called and changes.look_at called }
  claim cli.read failed _
    or result == 2
    or any changes.read_watching(_, _, file_names) returned _ { changes.stayed_still(file_names) }

  // Unless it can't start or its output is lost, it reports on the folder, range, ignored block
  // and inventory that were named.
  claim cli.read failed _
    or (result == 2 and inventories.read failed _ and io.printed() == "")
    or (result == 2 and io.list_names failed _ and io.printed() == "")
    or (result == 2 and io.write_stdout failed _)
    or any cli.read<Options>(_, _, _, _, _) returned options {
      if options.print_inventory and options.inventory is not none {
        result == 2 and io.printed() == ""
      } else {
        any changes.read_watching(_, _, file_names) returned contents {
          io.list_names(options.folder.path()) returned file_names
            and contents.misnamed == naming.misnamed_dumps(file_names)
            and if contents.routers.is_empty() {
              result == 2 and io.printed() == ""
            } else if options.print_inventory {
              has_printed_inventory(contents, result)
            } else {
              has_audited(options, contents, result)
            }
        }
      }
    }

  // No audit passes for clean with a dump that's unread, is damaged or has an entry to flag.
  claim cli.read failed _ or result != 0 or any cli.read<Options>(_, _, _, _, _) returned options {
    options.print_inventory or any changes.read_watching(path, _, file_names) returned _ {
      path == options.folder.path() and every name in file_names {
        if naming.is_dump_name(name) { was_found_clean(name, options.range) }
      }
    }
  }

  // No audit passes for complete while the folder has a misnamed dump.
  claim cli.read failed _ or result == 2 or any cli.read<Options>(_, _, _, _, _) returned options {
    any changes.read_watching(path, _, file_names) returned _ {
      path == options.folder.path()
        and every name in file_names { not naming.is_misnamed(name, file_names) }
    }
  }

  // No audit passes for complete without a listed router, or for clean unless it's as listed.
  claim cli.read failed _ or result == 2 or any cli.read<Options>(_, _, _, _, _) returned options {
    if options.inventory is some(file) {
      any inventories.read(path) returned inventory {
        path == file.path() and any changes.read_watching(_, _, file_names) returned contents {
          io.list_names(options.folder.path()) returned file_names
            and meets_inventory(contents.routers, inventory, result)
        }
      }
    }
  }

  // A second --range, --ignore or --inventory would silently replace the first, so it's refused.
  options = cli.read<Options>("ssm-audit", reject_repeats: true) catch e { return cli.report(e) }
  if options.print_inventory and options.inventory is not none {
    return give_up("--print-inventory can't be used with --inventory")
  }

  var inventory: Inventory? = none
  if options.inventory is some(file) {
    inventory = inventories.read(file.path()) catch e {
      warn_of_faults(file.text(), e.faults)
      return Verdict.incomplete.exit_code
    }
  }

  folder_path = options.folder.path()
  file_names = io.list_names(folder_path) catch e { return give_up("{e}") }
  contents = changes.read_watching(folder_path, grants.readable(folder_path), file_names)
  spec routers = contents.routers
  if contents.routers.is_empty() {
    return give_up("{options.folder} has no file named ROUTER.dump")
  }

  prove if (every router in routers { router.is_intact }) { changes.stayed_still(file_names) }
  if options.print_inventory { return print_inventory(contents) }

  prove if options.inventory is some(file) {
    last inventories.read(path) returned given
      and path == file.path()
      and inventory is some(listed)
      and identical(listed, given)
  }

  audit = Audit { folder: contents, range: options.range, ignored: options.ignored, inventory }
  exit_code = print_report(audit)
  prove if exit_code == 0 {
    every router in routers { was_found_clean(naming.dump_name(router), options.range) }
  }

  prove if exit_code == 0 {
    every name in file_names {
      if naming.is_dump_name(name) { was_found_clean(name, options.range) }
    }
  }

  prove if exit_code != 2 and audit.inventory is some(listed) {
    meets_inventory(routers, listed, exit_code)
  }

  prove (exit_code == 2 and io.write_stdout failed _)
    or has_audited(options, audit.folder, exit_code)
  exit_code
}
