// ssm-audit [--range NETWORK] [--ignore NETWORK] [--inventory FILE | --print-inventory] FOLDER
import cli
import io
import ./audit_command
import ./audits { Audit }
import ./changes
import ./folder
import ./inputs
import ./inventory_command
import ./options { Options }
import ./parser { Parser }
import ./promises
import ./verdicts { Verdict, give_up }

claim never uses files except [files.read]
claim never uses programs
claim never uses Parser.parse except [folder.read_router]

// A bad entry stops the run, so nothing is printed until the last dump has been parsed.
claim before folder.read_router(_, _, _) { io.printed() == "" }

// The dumps are read once, by the names that the run began with.
claim before changes.read_watching(path, _, file_names) {
  io.list_names.calls.size == 1 and io.list_names(path) returned file_names
}

// The folder is looked at before any dump is read.
claim before folder.read_router(_, _, _) { changes.look_at returned _ }

fn main() -> u8 {
  // The folder is listed and looked at again after the last dump is read.
  claim after folder.read_router returned _ { io.list_names called and changes.look_at called }
  claim cli.read failed _
    or (last cli.read<Options>(_, _, _, _, _) returned options
      and promises.are_kept(options, result))

  // A second --range, --ignore or --inventory would silently replace the first, so it's refused.
  options = cli.read<Options>("ssm-audit", reject_repeats: true) catch e { return cli.report(e) }
  if options.print_inventory and options.inventory is not none {
    return give_up("--print-inventory can't be used with --inventory")
  }

  inventory = inputs.read_inventory(options.inventory) catch _ {
    return Verdict.incomplete.exit_code
  }

  contents = inputs.read_folder(options.folder.path()) catch e { return give_up("{e}") }
  if contents.routers.is_empty() {
    return give_up("{options.folder} has no file named ROUTER.dump")
  }

  if options.print_inventory { return inventory_command.run(contents) }
  audit = Audit { folder: contents, range: options.range, ignored: options.ignored, inventory }
  audit_command.run(audit)
}
