// What main promises of a whole run, once it has read its options. None of this code is run.
import io
import ./audit_command { has_reported }
import ./audits { Audit }
import ./blocks { Block }
import ./changes
import ./differences
import ./folder { Contents }
import ./inventories
import ./inventory_command { has_printed_inventory }
import ./naming
import ./options { Options }
import ./parser { Parser }
import ./shared_trees

// Unless it can't start or its output is lost, it reports on the folder, range, ignored block and
// inventory that were named.
pub spec fn does_as_asked(options: Options, exit_code: u8) -> Bool {
  (inventories.read failed _ and has_refused(exit_code))
    or (io.list_names failed _ and has_refused(exit_code))
    or (io.write_stdout failed _ and exit_code == 2)
    or if options.print_inventory and options.inventory is not none {
      has_refused(exit_code)
    } else {
      any changes.read_watching(_, _, file_names) returned contents {
        io.list_names(options.folder.path()) returned file_names
          and contents.misnamed == naming.misnamed_dumps(file_names)
          and if contents.routers.is_empty() {
            has_refused(exit_code)
          } else if options.print_inventory {
            has_printed_inventory(contents, exit_code)
          } else {
            has_audited(options, contents, exit_code)
          }
      }
    }
}

spec fn has_refused(exit_code: u8) -> Bool { exit_code == 2 and io.printed() == "" }

// Whether it reported on these dumps, with the range, ignored block and inventory that were named.
spec fn has_audited(options: Options, contents: Contents, exit_code: u8) -> Bool {
  plain = Audit {
    folder: contents,
    range: options.range,
    ignored: options.ignored,
    inventory: none,
  }

  if options.inventory is some(file) {
    last inventories.read(path) returned inventory
      and path == file.path()
      and has_reported(Audit { ..plain, inventory }, exit_code)
  } else {
    has_reported(plain, exit_code)
  }
}

// Whether the dumps were the same before the reading and after it.
pub spec fn saw_no_change() -> Bool {
  any changes.read_watching(_, _, file_names) returned _ { changes.stayed_still(file_names) }
}

pub spec fn saw_no_misnamed_dump(options: Options) -> Bool {
  any changes.read_watching(path, _, file_names) returned _ {
    path == options.folder.path()
      and every name in file_names { not naming.is_misnamed(name, file_names) }
  }
}

// Whether the parser read every dump in full, and none has a wildcard inside the range.
pub spec fn found_every_dump_clean(options: Options) -> Bool {
  any changes.read_watching(path, _, file_names) returned _ {
    path == options.folder.path() and every name in file_names {
      if naming.is_dump_name(name) { was_found_clean(name, options.range) }
    }
  }
}

spec fn was_found_clean(file_name: [u8], range: Block) -> Bool {
  any Parser.parse(_, parsed) returned dump {
    parsed == file_name
      and dump.faults.is_empty()
      and every entry in dump.entries { not shared_trees.should_flag(range, entry) }
  }
}

// Whether any inventory allows this exit code, which is 0 or 1. Every listed router's dump has to
// have been read in full, and for 0, the routers and their sets have to be just those listed.
pub spec fn meets_inventory(options: Options, exit_code: u8) -> Bool {
  if options.inventory is some(file) {
    any inventories.read(path) returned inventory {
      path == file.path() and any changes.read_watching(_, _, file_names) returned contents {
        io.list_names(options.folder.path()) returned file_names
          and (every name, _ in inventory.sets { was_read_in_full(name + ".dump") })
          and (exit_code == 1 or differences.is_as_listed(contents.routers, inventory))
      }
    }
  }
}

spec fn was_read_in_full(file_name: [u8]) -> Bool {
  any Parser.parse(_, parsed) returned dump { parsed == file_name and dump.faults.is_empty() }
}
