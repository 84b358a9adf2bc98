// ssm-audit [--range NETWORK] [--ignore NETWORK] [--inventory FILE | --print-inventory] FOLDER
import cli
import grants
import io
import ./audit_command { has_reported }
import ./audits { Audit }
import ./blocks { Block }
import ./changes
import ./differences
import ./folder { Contents }
import ./inventories { Inventory }
import ./inventory_command { has_printed_inventory }
import ./naming
import ./options { Options }
import ./parser { Parser }
import ./routers { Router }
import ./shared_trees
import ./verdicts { Verdict, give_up }
import ./warnings { warn_of_faults }

// The same, for the range, and any ignored block and inventory, that the options name.
spec fn has_audited(options: Options, contents: Contents, exit_code: u8) -> Bool {
  plain = Audit {
    folder: contents,
    range: options.range,
    ignored: options.ignored,
    inventory: none,
  }

  if options.inventory is some(file) {
    last inventories.read(path) returned inventory
      and path == file.path()
      and has_reported(Audit { ..plain, inventory }, exit_code)
  } else {
    has_reported(plain, exit_code)
  }
}

// Whether the parser read this dump in full, and it has no wildcard inside the range.
spec fn was_found_clean(file_name: [u8], range: Block) -> Bool {
  any Parser.parse(_, parsed) returned dump {
    parsed == file_name
      and dump.faults.is_empty()
      and every entry in dump.entries { not shared_trees.should_flag(range, entry) }
  }
}

spec fn was_read_in_full(file_name: [u8]) -> Bool {
  any Parser.parse(_, parsed) returned dump { parsed == file_name and dump.faults.is_empty() }
}

// Whether these dumps allow an exit code of 0 or 1 under the inventory.
spec fn meets_inventory(routers: [Router], inventory: Inventory, exit_code: u8) -> Bool {
  (every name, _ in inventory.sets { was_read_in_full(name + ".dump") })
    and (exit_code == 1 or differences.is_as_listed(routers, inventory))
}

fn main() -> u8 {
  claim never uses files except [files.read]
  claim never uses programs
  claim never uses Parser.parse except [folder.read_router]

  // A bad entry stops the run, so nothing is printed until the last dump has been parsed.
  claim before folder.read_router(_, _, _) { io.printed() == "" }

  // The dumps are read once, by the names that the run began with.
  claim before changes.read_watching(path, _, file_names) {
    io.list_names.calls.size == 1 and io.list_names(path) returned file_names
  }

  // No audit passes for complete unless the dumps were the same before the reading and after it.
  claim before folder.read_router(_, _, _) { changes.look_at returned _ }
  claim after folder.read_router returned _ { io.list_names called and changes.look_at called }
  claim cli.read failed _
    or result == 2
    or any changes.read_watching(_, _, file_names) returned _ { changes.stayed_still(file_names) }

  // Unless it can't start or its output is lost, it reports on the folder, range, ignored block
  // and inventory that were named.
  claim cli.read failed _
    or (result == 2 and inventories.read failed _ and io.printed() == "")
    or (result == 2 and io.list_names failed _ and io.printed() == "")
    or (result == 2 and io.write_stdout failed _)
    or any cli.read<Options>(_, _, _, _, _) returned options {
      if options.print_inventory and options.inventory is not none {
        result == 2 and io.printed() == ""
      } else {
        any changes.read_watching(_, _, file_names) returned contents {
          io.list_names(options.folder.path()) returned file_names
            and contents.misnamed == naming.misnamed_dumps(file_names)
            and if contents.routers.is_empty() {
              result == 2 and io.printed() == ""
            } else if options.print_inventory {
              has_printed_inventory(contents, result)
            } else {
              has_audited(options, contents, result)
            }
        }
      }
    }

  // No audit passes for clean with a dump that's unread, is damaged or has an entry to flag.
  claim cli.read failed _ or result != 0 or any cli.read<Options>(_, _, _, _, _) returned options {
    options.print_inventory or any changes.read_watching(path, _, file_names) returned _ {
      path == options.folder.path() and every name in file_names {
        if naming.is_dump_name(name) { was_found_clean(name, options.range) }
      }
    }
  }

  // No audit passes for complete while the folder has a misnamed dump.
  claim cli.read failed _ or result == 2 or any cli.read<Options>(_, _, _, _, _) returned options {
    any changes.read_watching(path, _, file_names) returned _ {
      path == options.folder.path()
        and every name in file_names { not naming.is_misnamed(name, file_names) }
    }
  }

  // No audit passes for complete without a listed router, or for clean unless it's as listed.
  claim cli.read failed _ or result == 2 or any cli.read<Options>(_, _, _, _, _) returned options {
    if options.inventory is some(file) {
      any inventories.read(path) returned inventory {
        path == file.path() and any changes.read_watching(_, _, file_names) returned contents {
          io.list_names(options.folder.path()) returned file_names
            and meets_inventory(contents.routers, inventory, result)
        }
      }
    }
  }

  // A second --range, --ignore or --inventory would silently replace the first, so it's refused.
  options = cli.read<Options>("ssm-audit", reject_repeats: true) catch e { return cli.report(e) }
  if options.print_inventory and options.inventory is not none {
    return give_up("--print-inventory can't be used with --inventory")
  }

  var inventory: Inventory? = none
  if options.inventory is some(file) {
    inventory = inventories.read(file.path()) catch e {
      warn_of_faults(file.text(), e.faults)
      return Verdict.incomplete.exit_code
    }
  }

  folder_path = options.folder.path()
  file_names = io.list_names(folder_path) catch e { return give_up("{e}") }
  contents = changes.read_watching(folder_path, grants.readable(folder_path), file_names)
  spec routers = contents.routers
  if contents.routers.is_empty() {
    return give_up("{options.folder} has no file named ROUTER.dump")
  }

  prove if (every router in routers { router.is_intact }) { changes.stayed_still(file_names) }
  if options.print_inventory { return inventory_command.run(contents) }

  prove if options.inventory is some(file) {
    last inventories.read(path) returned given
      and path == file.path()
      and inventory is some(listed)
      and identical(listed, given)
  }

  audit = Audit { folder: contents, range: options.range, ignored: options.ignored, inventory }
  exit_code = audit_command.run(audit)
  prove if exit_code == 0 {
    every router in routers { was_found_clean(naming.dump_name(router), options.range) }
  }

  prove if exit_code == 0 {
    every name in file_names {
      if naming.is_dump_name(name) { was_found_clean(name, options.range) }
    }
  }

  prove if exit_code != 2 and audit.inventory is some(listed) {
    meets_inventory(routers, listed, exit_code)
  }

  prove (exit_code == 2 and io.write_stdout failed _)
    or has_audited(options, audit.folder, exit_code)
  exit_code
}
