// Notices the dumps that change while the folder is being read. Each may be whole by itself, and
// yet come from another collection than the rest.
import grants
import io
import ./folder
import ./parser { Parser, Versions }
import ./routers { Router }

fn damage_changed(edit routers: List<Router>, earlier: Versions, later: Versions) {
  for edit router in routers {
    file_name = router.name + folder.dump_suffix
    if later.get(file_name) != earlier.get(file_name) {
      folder.warn("{file_name}: changed during the audit")
      router.mark_damaged()
    }
  }
}

fn added_routers(earlier: Versions, later: Versions) -> List<Router> {
  var added = List<Router>()
  for file_name in later.keys() {
    if not earlier.has(file_name) and folder.router_name(file_name) is some(name) {
      dump = folder.unreadable("It was added during the audit")
      folder.warn_of_faults(file_name, dump.faults)
      added.push(Router(name, dump))
    }
  }

  added
}

// Returns a Router for each dump in `file_names`, and for each that's added while those are read.
// `granted` is the folder at `path`, as the parser is given it.
pub fn read_watching(path: Path, granted: grants.Readable, file_names: [Text]) -> List<Router> {
  earlier = Parser.versions(granted, folder.dump_names(file_names))
  var routers = folder.read_routers(granted, file_names)
  later_names = io.list_names(path) catch e {
    folder.warn("the folder can't be listed again, so each dump counts as changed: {e}")
    []
  }

  later = Parser.versions(granted, folder.dump_names(later_names))
  damage_changed(edit routers, earlier, later)
  routers.append(added_routers(earlier, later))
  routers.sort_by(router => router.name + folder.dump_suffix)
  routers
}
