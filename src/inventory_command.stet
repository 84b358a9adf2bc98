// `--print-inventory`, which prints the folder's inventory in place of a report.
import io
import system
import ./folder { Contents }
import ./gaps
import ./inventories
import ./verdicts { give_up }

fn refuse_to_print(reason: Str, names: [Text]) -> u8 {
  give_up(system.unquoted_line("no inventory was printed, since {reason}: {names.join(", ")}"))
}

spec fn is_printable(contents: Contents) -> Bool {
  contents.misnamed.is_empty() and every router in contents.routers {
    router.is_intact and inventories.can_hold_name(router.name)
  }
}

// Whether the folder's inventory is all that was printed, or else it was rightly refused.
pub spec fn has_printed_inventory(contents: Contents, exit_code: u8) -> Bool {
  if is_printable(contents) {
    exit_code == 0 and io.printed() == inventories.of(contents.routers).text()
  } else {
    exit_code == 2 and io.printed() == ""
  }
}

pub fn run(contents: Contents) -> u8 {
  claim if not is_printable(contents) { result == 2 and io.printed() == "" }
  claim if is_printable(contents) { result == 0 or (result == 2 and io.write_stdout failed _) }
  claim if result == 0 { has_printed_inventory(contents, result) }

  if gaps.find(contents, []).first() is some(gap) { return refuse_to_print(gap.reason, gap.names) }

  routers = contents.routers
  unfit = routers.map(router => router.name).filter(name => not inventories.can_hold_name(name))
  prove unfit.is_empty() == every router in routers { inventories.can_hold_name(router.name) }
  if not unfit.is_empty() { return refuse_to_print("it can't hold these names", unfit) }

  io.write_stdout(inventories.of(routers).text()) catch e {
    return give_up("the inventory was cut short: {e}")
  }

  0
}
