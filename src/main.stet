// ssm-audit [--range NETWORK] FOLDER
import cli
import grants
import io
import ./folder
import ./report { Verdict }
import ./shared_trees { Range }

// Audits a folder of route-table dumps, each named ROUTER.dump, for shared-tree state inside the
// source-specific range, and for anycast RP sets whose members disagree. Exits with 0 if all is
// well, 1 if anything is flagged, and 2 if the audit is incomplete.
data Options {
  folder: cli.File,
  range: Range = shared_trees.standard_range,  // the source-specific range
}

Options is cli.Cli { folder as "FOLDER", range as "--range NETWORK" }

fn give_up(reason: LogLine) -> u8 {
  io.report(Verdict.incomplete.exit_code, "ssm-audit: {reason}")
}

fn main() -> u8 {
  claim never uses files except [files.read]

  // A second --range would silently replace the first, so it's refused.
  options = cli.read<Options>("ssm-audit", reject_repeats: true) catch e { return cli.report(e) }
  file_names = io.list_names(options.folder.path()) catch e { return give_up("{e}") }
  routers = folder.read_routers(grants.readable(options.folder.path()), file_names)
  if routers.is_empty() {
    return give_up("{options.folder} has no file named ROUTER.dump")
  }

  outcome = report.audit(routers, options.range)
  io.write_stdout(outcome.text) catch e { return give_up("the report was cut short: {e}") }
  outcome.verdict.exit_code
}
