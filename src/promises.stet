// What main promises of a whole run, once it has read its options. None of this code is run.
import io
import ./audit_command { has_reported }
import ./audits { Audit }
import ./differences
import ./folder { Contents }
import ./inputs { is_named_folder, is_named_inventory }
import ./inventories
import ./inventory_command { has_printed_inventory }
import ./options { Options }

pub spec fn are_kept(options: Options, exit_code: u8) -> Bool {
  folder_path = options.folder.path()
  is_complete = exit_code != 2
  is_clean = exit_code == 0 and not options.print_inventory

  // The first part is the whole rule. The others rule out harm, whether or not that rule is right.
  does_as_asked(options, exit_code)
    and (if is_complete { inputs.saw_no_change() })
    and (if is_complete { inputs.saw_no_misnamed_dump(folder_path) })
    and (if is_complete { meets_inventory(options, exit_code) })
    and (if is_clean { inputs.found_every_dump_clean(folder_path, options.range) })
}

spec fn has_refused(exit_code: u8) -> Bool { exit_code == 2 and io.printed() == "" }

// Whether it reported on these dumps, with the range, ignored block and inventory that were named.
spec fn has_audited(options: Options, folder: Contents, exit_code: u8) -> Bool {
  last inputs.read_inventory(_) returned inventory
    and is_named_inventory(options.inventory, inventory)
    and has_reported(
      Audit { folder, range: options.range, ignored: options.ignored, inventory },
      exit_code,
    )
}

// Unless it can't start or its output is lost, it runs the right command on the right folder.
spec fn does_as_asked(options: Options, exit_code: u8) -> Bool {
  (inventories.read failed _ and has_refused(exit_code))
    or (io.list_names failed _ and has_refused(exit_code))
    or (io.write_stdout failed _ and exit_code == 2)
    or if options.print_inventory and options.inventory is not none {
      has_refused(exit_code)
    } else {
      last inputs.read_folder(_) returned contents
        and is_named_folder(options.folder.path(), contents)
        and if contents.routers.is_empty() {
          has_refused(exit_code)
        } else if options.print_inventory {
          has_printed_inventory(contents, exit_code)
        } else {
          has_audited(options, contents, exit_code)
        }
    }
}

// Whether any inventory allows this exit code, which is 0 or 1. Every listed router's dump has to
// have been read in full, and for 0, the routers and their sets have to be just those listed.
spec fn meets_inventory(options: Options, exit_code: u8) -> Bool {
  if options.inventory is not none {
    last inputs.read_inventory(_) returned inventory
      and is_named_inventory(options.inventory, inventory)
      and inventory is some(listed)
      and (every name, _ in listed.sets { inputs.was_read_in_full(name + ".dump") })
      and last inputs.read_folder(_) returned contents
      and is_named_folder(options.folder.path(), contents)
      and (exit_code == 1 or differences.is_as_listed(contents.routers, listed))
  }
}
