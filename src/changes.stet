// Notices the dumps that change while the folder is being read. Each may be whole by itself, and
// yet come from another collection than the rest.
import grants
import io
import ./folder { Contents }
import ./naming
import ./parser { Parser }
import ./routers { Router }
import ./warnings { warn, warn_of_faults }

// The version of each dump in the folder at one time, by its file's name.
type Versions = Map<Text, Text>

fn look_at(granted: grants.Readable, file_names: [Text]) -> Versions {
  claim every name: Text {
    result.has(name) == (naming.is_dump_name(name) and file_names.has(name))
  }

  claim any Parser.versions(_, names) returned found {
    every name, version in result {
      any at in 0..names.size { names[at] == name and found.get(at) == version }
    }
  }

  names = naming.dump_names(file_names)
  var versions = Versions()
  for at, version in Parser.versions(granted, names) { versions[names[at]] = version }
  versions
}

// Whether `router` is all that was read of its dump, and is damaged if that has changed.
spec fn stands_for(router: Router, read: Router, earlier: Versions, later: Versions) -> Bool {
  file_name = read.name + ".dump"
  router.name == read.name
    and router.entries == read.entries
    and router.anycast_rps == read.anycast_rps
    and router.is_intact == (read.is_intact and later.get(file_name) == earlier.get(file_name))
}

fn damage_changed(edit routers: List<Router>, earlier: Versions, later: Versions) {
  claim routers.size == (old routers).size
  claim every at, router in routers { stands_for(router, (old routers)[at], earlier, later) }

  for edit router in routers {
    file_name = naming.dump_of(router.name)
    if later.get(file_name) != earlier.get(file_name) {
      warn("{file_name}: changed during the audit")
      router.mark_damaged()
    }
  }
}

spec fn is_unread(router: Router) -> Bool {
  not router.is_intact and router.entries.is_empty() and router.anycast_rps.is_empty()
}

spec fn added_dumps(earlier: Versions, later: Versions) -> [Text] {
  later.keys().filter(name => naming.is_dump_name(name) and not earlier.has(name))
}

fn added_routers(earlier: Versions, later: Versions) -> List<Router> {
  claim result.map(naming.dump_name) == added_dumps(earlier, later)
  claim every router in result { is_unread(router) }

  var added = List<Router>()
  for file_name in later.keys() {
    if not earlier.has(file_name) and naming.router_name(file_name) is some(name) {
      dump = folder.unreadable("It was added during the audit")
      warn_of_faults(file_name, dump.faults)
      added.push(Router(name, dump))
    }
  }

  added
}

// Marks a router as damaged if its dump has changed, and puts in one for each new dump.
fn with_changes(take routers: List<Router>, earlier: Versions, later: Versions) -> List<Router> {
  claim result.size == (old routers).size + added_dumps(earlier, later).size
  claim every read in old routers {
    any router in result { stands_for(router, read, earlier, later) }
  }

  claim every name in added_dumps(earlier, later) {
    any router in result { naming.dump_name(router) == name and is_unread(router) }
  }

  claim every router in result {
    (any read in old routers { stands_for(router, read, earlier, later) })
      or (is_unread(router)
        and later.has(naming.dump_name(router))
        and not earlier.has(naming.dump_name(router)))
  }

  damage_changed(edit routers, earlier, later)
  routers.append(added_routers(earlier, later))
  routers.sort_by(router => naming.sort_key(router.name))
  routers
}

// Whether no listing had any other dump, and each of these had the same version at every look.
pub spec fn stayed_still(file_names: [Text]) -> Bool {
  io.list_names never failed
    and (every io.list_names returned names {
      every name in names {
        if naming.is_dump_name(name) { file_names.has(name) }
      }
    })
    and every look_at returned versions {
      every look_at returned others {
        every name in file_names {
          if naming.is_dump_name(name) {
            versions.has(name) and others.get(name) == versions.get(name)
          }
        }
      }
    }
}

// There is a Router for each dump in `file_names`, and for each that is added while those are read.
// `granted` is the folder at `path`, as the parser is given it.
pub fn read_watching(path: Path, granted: grants.Readable, file_names: [Text]) -> Contents {
  // The folder is looked at before the reading, and is listed and looked at again after it.
  claim before folder.read(_, _) { look_at(_, file_names) returned _ }
  claim after folder.read returned _ { io.list_names(path) called and look_at called }

  // Those two looks alone decide which dumps have changed.
  claim before with_changes(read, earlier, later) {
    (any folder.read(_, names) returned contents {
      names == file_names and contents.routers == read
    })
      and look_at(_, file_names) returned earlier
      and last look_at(_, later_names) returned later
      and (io.list_names(path) returned later_names or io.list_names(path) failed _)
  }

  claim with_changes returned result.routers
  claim result.misnamed == naming.misnamed_dumps(file_names)

  claim if not result.routers.is_empty() and (every router in result.routers { router.is_intact }) {
    stayed_still(file_names)
  }

  claim every router in result.routers {
    if router.is_intact { folder.is_as_parsed(router) }
  }

  claim every file_name in file_names {
    if naming.is_dump_name(file_name) {
      any router in result.routers { naming.dump_name(router) == file_name }
    }
  }

  earlier = look_at(granted, file_names)
  Contents { routers, misnamed } = folder.read(granted, file_names)
  later_names = io.list_names(path) catch e {
    warn("the folder can't be listed again, so each dump counts as changed: {e}")
    []
  }

  later = look_at(granted, later_names)
  checked = with_changes(routers, earlier, later)
  spec is_whole = every router in checked { router.is_intact }
  prove if is_whole { added_dumps(earlier, later).is_empty() }
  prove if is_whole {
    every name, _ in later { earlier.has(name) }
  }

  prove if is_whole {
    every name, version in earlier { later.get(name) == version }
  }

  prove if is_whole {
    every name, version in later { earlier.get(name) == version }
  }

  Contents { routers: checked, misnamed }
}
