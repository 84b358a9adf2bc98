// Reads a folder of dumps, and tells the user about whatever can't be used.
import grants
import io
import system
import ./parser { Dump, Parser }
import ./routers { Router }
import ./warnings { Fault, warn, warn_of_faults }

pub const dump_suffix = ".dump"

// The suffix is spelled out in these three, so that a slip in `dump_suffix` can't change them.
pub spec fn is_dump_name(file_name: [u8]) -> Bool {
  file_name.ends_with(".dump") and file_name != ".dump"
}

pub spec fn dump_name(router: Router) -> [u8] { router.name + ".dump" }

// Whether the name looks like a dump's, but isn't one of the folder's dumps or a spare copy of one.
pub spec fn is_misnamed(name: [u8], file_names: [Text]) -> Bool {
  name.lower_ascii().contains(".dump") and not any dump in file_names {
    is_dump_name(dump) and (name.starts_with(dump) or name.starts_with("." + dump))
  }
}

// Whether the router holds just what the parser returned for its dump, or else nothing, because the
// parser couldn't read it.
pub spec fn is_as_parsed(router: Router) -> Bool {
  (any Parser.parse(_, file_name) returned dump {
    file_name == dump_name(router)
      and router.entries == dump.entries
      and router.anycast_rps == dump.anycast_rps
      and router.is_intact == dump.faults.is_empty()
  })
    or (Parser.parse(_, dump_name(router)) failed _
      and router.entries.is_empty()
      and router.anycast_rps.is_empty()
      and not router.is_intact)
}

// Returns the router's name, if this is the name of a dump.
pub fn router_name(file_name: Str) -> Str? {
  claim (result is not none) == is_dump_name(file_name)

  name = try file_name.strip_suffix(dump_suffix)
  if name.is_empty() { none } else { name }
}

pub fn dump_names(file_names: [Text]) -> List<Text> {
  claim result == file_names.filter(is_dump_name)

  file_names.filter(name => router_name(name) is not none)
}

// What stands in for a dump that wasn't read.
pub fn unreadable(reason: Str) -> Dump {
  fault = Fault { line: none, reason: "can't be read: {reason}" }
  Dump { anycast_rps: [], entries: [], faults: [fault] }
}

fn read_router(folder: grants.Readable, file_name: Str, name: Str) -> Router {
  // No entry that the parser returns is dropped, and a refused line is never forgotten.
  claim every Parser.parse returned dump {
    result.entries == dump.entries
      and result.anycast_rps == dump.anycast_rps
      and result.is_intact == dump.faults.is_empty()
  }

  claim if result.is_intact { Parser.parse returned _ }
  claim result.name == name
  claim io.printed() == ""
  claim if file_name == dump_name(result) { is_as_parsed(result) }

  dump = Parser.parse(folder, file_name) catch e { unreadable(e.reason) }
  warn_of_faults(file_name, dump.faults)
  Router(name, dump)
}

// Returns a Router for each NAME.dump, even one that can't be read.
pub fn read_routers(folder: grants.Readable, file_names: [Text]) -> List<Router> {
  // Each dump becomes one router, whatever else its name has in it, and nothing else does.
  claim result.map(dump_name) == file_names.filter(is_dump_name)
  claim every file_name in file_names {
    if is_dump_name(file_name) {
      any router in result { dump_name(router) == file_name }
    }
  }

  claim every router in result { is_as_parsed(router) }

  misnamed = Set.of(misnamed_dumps(file_names))
  var routers = List<Router>()
  for file_name in file_names {
    if router_name(file_name) is some(name) {
      routers.push(read_router(folder, file_name, name))
    } else if misnamed.has(file_name) or not file_name.starts_with(".") {
      warn("{file_name}: skipped, since it isn't named ROUTER{dump_suffix}")
    }
  }

  routers
}

// Each start of the name is looked up, since a folder may have many thousands of dumps and copies.
fn starts_with_any(name: [u8], prefixes: Set<List<u8>>) -> Bool {
  claim result == any prefix in prefixes { name.starts_with(prefix) }

  for end in 0..=name.size {
    if prefixes.has(name[..end]) { return true }
  }

  false
}

// Whether the name begins with one of these, or with "." and then one, as an editor's copy does.
fn is_dump_or_copy(name: [u8], dumps: Set<List<u8>>) -> Bool {
  claim result == any dump in dumps { name.starts_with(dump) or name.starts_with("." + dump) }

  starts_with_any(name, dumps) or (name.starts_with(".") and starts_with_any(name[1..], dumps))
}

// Returns the misnamed dumps, in the order of their bytes.
pub fn misnamed_dumps(file_names: [Text]) -> List<Text> {
  claim is_permutation(result, file_names.filter(name => is_misnamed(name, file_names)))
  claim result.is_empty() == every name in file_names { not is_misnamed(name, file_names) }
  claim every at in 1..result.size {
    system.raw_name_bytes(result[at - 1]) <= system.raw_name_bytes(result[at])
  }

  dumps = Set.of(dump_names(file_names).map(name => copy name.bytes))
  prove every name in file_names {
    if is_dump_name(name) { dumps.has(name.bytes) }
  }

  prove every dump in dumps {
    any name in file_names { is_dump_name(name) and name == dump }
  }

  prove every name in file_names {
    is_dump_or_copy(name, dumps) == any dump in file_names {
      is_dump_name(dump) and (name.starts_with(dump) or name.starts_with("." + dump))
    }
  }

  misnamed = file_names.filter(name => {
    name.bytes.lower_ascii().contains(dump_suffix) and not is_dump_or_copy(name, dumps)
  })

  prove misnamed == file_names.filter(name => is_misnamed(name, file_names))

  // The listing is sorted as text, which puts a byte that isn't UTF-8 after nearly every character.
  misnamed.sorted_by(name => system.raw_name_bytes(name))
}
