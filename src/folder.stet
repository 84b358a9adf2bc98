// Reads the dumps in a folder, and warns of any file or line that can't be used.
import grants
import io
import ./naming { dump_name, is_dump_name }
import ./parser { Dump, Parser }
import ./routers { Router }
import ./warnings { Fault, warn, warn_of_faults }

// All that's known of a folder once it has been read.
pub data Contents {
  routers: List<Router>,
  misnamed: List<Text>,  // The files that look like dumps, but weren't read.
}

pub spec fn is_whole(folder: Contents) -> Bool {
  folder.misnamed.is_empty() and every router in folder.routers { router.is_intact }
}

// Whether the router holds just what the parser returned for its dump, or else nothing, because the
// parser couldn't read it.
pub spec fn is_as_parsed(router: Router) -> Bool {
  (any Parser.parse(_, file_name) returned dump {
    file_name == dump_name(router)
      and router.entries == dump.entries
      and router.anycast_rps == dump.anycast_rps
      and router.is_intact == dump.faults.is_empty()
  })
    or (Parser.parse(_, dump_name(router)) failed _
      and router.entries.is_empty()
      and router.anycast_rps.is_empty()
      and not router.is_intact)
}

// What stands in for a dump that wasn't read.
pub fn unreadable(reason: Str) -> Dump {
  fault = Fault { line: none, reason: "can't be read: {reason}" }
  Dump { anycast_rps: [], entries: [], faults: [fault] }
}

fn read_router(folder: grants.Readable, file_name: Str, name: Str) -> Router {
  // No entry that the parser returns is dropped, and a refused line is never forgotten.
  claim every Parser.parse returned dump {
    result.entries == dump.entries
      and result.anycast_rps == dump.anycast_rps
      and result.is_intact == dump.faults.is_empty()
  }

  claim if result.is_intact { Parser.parse returned _ }
  claim result.name == name
  claim io.printed() == ""
  claim if file_name == dump_name(result) { is_as_parsed(result) }

  dump = Parser.parse(folder, file_name) catch e { unreadable(e.reason) }
  warn_of_faults(file_name, dump.faults)
  Router(name, dump)
}

// There is a Router for each NAME.dump, even one that can't be read.
pub fn read(folder: grants.Readable, file_names: [Text]) -> Contents {
  // Each dump becomes one router, whatever else its name has in it, and nothing else does.
  claim result.routers.map(dump_name) == file_names.filter(is_dump_name)
  claim every file_name in file_names {
    if is_dump_name(file_name) {
      any router in result.routers { dump_name(router) == file_name }
    }
  }

  claim every router in result.routers { is_as_parsed(router) }
  claim result.misnamed == naming.misnamed_dumps(file_names)

  misnamed = naming.misnamed_dumps(file_names)
  misnamed_set = Set.of(misnamed)
  var routers = List<Router>()
  for file_name in file_names {
    if naming.router_name(file_name) is some(name) {
      routers.push(read_router(folder, file_name, name))
    } else if misnamed_set.has(file_name) or not file_name.starts_with(".") {
      warn("{file_name}: skipped, since it isn't named ROUTER.dump")
    }
  }

  Contents { routers, misnamed }
}
