// Reads a folder of dumps, and tells the user about whatever can't be used.
import grants
import system
import ./parser { Dump, Fault, Parser }
import ./routers { Router }

const dump_suffix = ".dump"

fn warn(message: Str) { Log.line("ssm-audit: {system.unquoted_line(message)}") }

fn read_router(folder: grants.Readable, file_name: Str, name: Str) -> Router {
  // No entry that the parser returns is dropped, and a refused line is never forgotten.
  claim every Parser.parse returned dump {
    result.entries == dump.entries
      and result.anycast_rps == dump.anycast_rps
      and result.is_intact == dump.faults.is_empty()
  }

  claim if result.is_intact { Parser.parse returned _ }

  dump = Parser.parse(folder, file_name) catch e {
    fault = Fault { line: none, reason: "can't be read: {e.reason}" }
    Dump { anycast_rps: [], entries: [], faults: [fault] }
  }

  for fault in dump.faults {
    place = if fault.line is some(line) { "{file_name}:{line}" } else { "{file_name}" }
    warn("{place}: {fault.reason}")
  }

  Router(name, dump)
}

// Returns a Router for each NAME.dump, even one that can't be read.
pub fn read_routers(folder: grants.Readable, file_names: [Text]) -> List<Router> {
  var routers = List<Router>()
  for file_name in file_names {
    if file_name.strip_suffix(dump_suffix) is some(name) and not name.is_empty() {
      routers.push(read_router(folder, file_name, name))
    } else if not file_name.starts_with(".") {
      warn("{file_name}: skipped, since it isn't named ROUTER{dump_suffix}")
    }
  }

  routers
}
