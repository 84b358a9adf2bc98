// Reads the inventory and the folder that the command line names.
import cli
import grants
import io
import ./blocks { Block }
import ./changes
import ./differences
import ./folder { Contents }
import ./inventories { Inventory }
import ./naming
import ./parser { Parser }
import ./shared_trees
import ./warnings { warn_of_faults }

// Whether it's what was last read from that file, or is none if no file was named.
pub spec fn is_named_inventory(named: cli.File?, inventory: Inventory?) -> Bool {
  if named is some(file) {
    last inventories.read(path) returned given
      and path == file.path()
      and inventory is some(listed)
      and identical(listed, given)
  } else {
    inventory is none
  }
}

// If it's refused, this warns of each fault before it fails.
pub fn read_inventory(named: cli.File?) -> Inventory? {
  claim if succeeds { is_named_inventory(named, result) }

  file = try named
  inventories.read(file.path()) catch e {
    warn_of_faults(file.text(), e.faults)
    fail e
  }
}

// Whether this is what was made of the names in that folder's listing.
pub spec fn is_named_folder(path: Path, contents: Contents) -> Bool {
  any changes.read_watching(_, _, file_names) returned found {
    io.list_names(path) returned file_names
      and identical(found, contents)
      and contents.misnamed == naming.misnamed_dumps(file_names)
  }
}

pub spec fn was_read_in_full(file_name: [u8]) -> Bool {
  any Parser.parse(_, parsed) returned dump { parsed == file_name and dump.faults.is_empty() }
}

// Whether the parser read each dump in the folder in full, and none has a wildcard in the range.
pub spec fn found_every_dump_clean(folder_path: Path, range: Block) -> Bool {
  any changes.read_watching(path, _, file_names) returned _ {
    path == folder_path and every name in file_names {
      if naming.is_dump_name(name) { was_found_clean(name, range) }
    }
  }
}

spec fn was_found_clean(file_name: [u8], range: Block) -> Bool {
  any Parser.parse(_, parsed) returned dump {
    parsed == file_name
      and dump.faults.is_empty()
      and every entry in dump.entries { not shared_trees.should_flag(range, entry) }
  }
}

pub spec fn saw_no_misnamed_dump(folder_path: Path) -> Bool {
  any changes.read_watching(path, _, file_names) returned _ {
    path == folder_path and every name in file_names { not naming.is_misnamed(name, file_names) }
  }
}

// Whether the dumps were the same before the reading and after it.
pub spec fn saw_no_change() -> Bool {
  any changes.read_watching(_, _, file_names) returned _ { changes.stayed_still(file_names) }
}

pub fn read_folder(path: Path) -> Contents {
  claim if succeeds { is_named_folder(path, result) }

  // If nothing seems to be amiss, then what's true of the routers is true of the folder's files.
  claim if succeeds and folder.is_whole(result) {
    saw_no_misnamed_dump(path) and (result.routers.is_empty() or saw_no_change())
  }

  claim if succeeds and folder.is_whole(result) {
    every name: Text {
      if differences.has_dump(result.routers, name) { was_read_in_full(name + ".dump") }
    }
  }

  claim if succeeds and folder.is_whole(result) {
    every range: Block {
      if shared_trees.has_nothing_to_flag(result.routers, range) {
        found_every_dump_clean(path, range)
      }
    }
  }

  file_names = io.list_names(path)
  changes.read_watching(path, grants.readable(path), file_names)
}
