// ssm-audit [--range NETWORK] [--ignore NETWORK] [--inventory FILE | --print-inventory] FOLDER
import cli
import grants
import io
import ./audit_command
import ./audits { Audit }
import ./changes
import ./folder
import ./inventories { Inventory }
import ./inventory_command
import ./options { Options }
import ./parser { Parser }
import ./promises
import ./verdicts { Verdict, give_up }
import ./warnings { warn_of_faults }

claim never uses files except [files.read]
claim never uses programs
claim never uses Parser.parse except [folder.read_router]

// A bad entry stops the run, so nothing is printed until the last dump has been parsed.
claim before folder.read_router(_, _, _) { io.printed() == "" }

// The dumps are read once, by the names that the run began with.
claim before changes.read_watching(path, _, file_names) {
  io.list_names.calls.size == 1 and io.list_names(path) returned file_names
}

// The folder is looked at before any dump is read. Main claims that it is afterward, too.
claim before folder.read_router(_, _, _) { changes.look_at returned _ }

fn main() -> u8 {
  claim after folder.read_router returned _ { io.list_names called and changes.look_at called }
  claim cli.read failed _ or any cli.read<Options>(_, _, _, _, _) returned options {
    promises.does_as_asked(options, result)
      and (result == 2 or promises.saw_no_change())
      and (result == 2 or promises.saw_no_misnamed_dump(options))
      and (result == 2 or promises.meets_inventory(options, result))
      and (result != 0 or options.print_inventory or promises.found_every_dump_clean(options))
  }

  // A second --range, --ignore or --inventory would silently replace the first, so it's refused.
  options = cli.read<Options>("ssm-audit", reject_repeats: true) catch e { return cli.report(e) }
  if options.print_inventory and options.inventory is not none {
    return give_up("--print-inventory can't be used with --inventory")
  }

  var inventory: Inventory? = none
  if options.inventory is some(file) {
    inventory = inventories.read(file.path()) catch e {
      warn_of_faults(file.text(), e.faults)
      return Verdict.incomplete.exit_code
    }
  }

  path = options.folder.path()
  file_names = io.list_names(path) catch e { return give_up("{e}") }
  contents = changes.read_watching(path, grants.readable(path), file_names)
  if contents.routers.is_empty() {
    return give_up("{options.folder} has no file named ROUTER.dump")
  }

  if options.print_inventory { return inventory_command.run(contents) }
  audit = Audit { folder: contents, range: options.range, ignored: options.ignored, inventory }
  audit_command.run(audit)
}
