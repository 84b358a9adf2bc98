// The usual command, which prints an audit's report.
import io
import ./anycast
import ./audits { Audit }
import ./differences
import ./folder
import ./naming
import ./report
import ./shared_trees
import ./verdicts { give_up }
import ./warnings { warn }

// Whether this is the audit's report, and its exit code.
spec fn is_answer(audit: Audit, text: [u8], exit_code: u8) -> Bool {
  opaque
  routers = audit.folder.routers
  differing = if audit.inventory is some(listed) { differences.find(routers, listed) } else { [] }
  sets = anycast.disagreeing_sets(routers, audit.ignored)
  is_clean = shared_trees.has_nothing_to_flag(routers, audit.range)
    and sets.is_empty()
    and differing.is_empty()
  is_incomplete = routers.any(router => not router.is_intact)
    or not audit.folder.misnamed.is_empty()
    or differences.has_missing(differing)
  text == report.report_text(audit, sets, differing)
    and exit_code == if is_incomplete { 2 } else if is_clean { 0 } else { 1 }
}

// Whether the audit's report is all that was printed, and this is its exit code.
pub spec fn has_reported(audit: Audit, exit_code: u8) -> Bool {
  io.printed() is some(text) and is_answer(audit, text, exit_code)
}

fn warn_of_missing(names: [Text]) {
  for name in names {
    warn("{naming.dump_of(name)}: missing, though its router is in the inventory")
  }
}

pub fn run(audit: Audit) -> u8 {
  spec routers = audit.folder.routers
  claim if io.write_stdout failed _ { result == 2 }
  claim if io.write_stdout never failed { has_reported(audit, result) }
  claim if result != 2 { folder.is_whole(audit.folder) }
  claim if result == 0 { shared_trees.has_nothing_to_flag(routers, audit.range) }
  claim if result != 2 and audit.inventory is some(listed) {
    (every name, _ in listed.sets { differences.has_dump(routers, name) })
      and (result == 1 or differences.is_as_listed(routers, listed))
  }

  outcome = report.of(audit)
  if audit.inventory is some(listed) {
    prove if outcome.verdict is not :incomplete {
      every name, _ in listed.sets { not differences.is_true_of(routers, listed, name, :no_dump) }
    }

    if outcome.verdict is :clean {
      proof differences.none_means_as_listed(routers, listed)
    }
  }

  warn_of_missing(outcome.missing)
  io.write_stdout(outcome.text) catch e { return give_up("the report was cut short: {e}") }
  outcome.verdict.exit_code
}
