// The rules for the names in a folder: which are dumps, which are misnamed, and their order.
import system
import ./routers { Router }

const dump_suffix = ".dump"

// The suffix is spelled out in these three, so that a slip in `dump_suffix` can't change them.
pub spec fn is_dump_name(file_name: [u8]) -> Bool {
  file_name.ends_with(".dump") and file_name != ".dump"
}

pub spec fn dump_name(router: Router) -> [u8] { router.name + ".dump" }

// Whether the name looks like a dump's, but isn't one of the folder's dumps or a spare copy of one.
pub spec fn is_misnamed(name: [u8], file_names: [Text]) -> Bool {
  name.lower_ascii().contains(".dump") and not any dump in file_names {
    is_dump_name(dump) and (name.starts_with(dump) or name.starts_with("." + dump))
  }
}

// Returns the router's name, if this is the name of a dump.
pub fn router_name(file_name: Str) -> Str? {
  claim (result is not none) == is_dump_name(file_name)

  name = try file_name.strip_suffix(dump_suffix)
  if name.is_empty() { none } else { name }
}

pub fn dump_names(file_names: [Text]) -> List<Text> {
  claim result == file_names.filter(is_dump_name)

  file_names.filter(name => router_name(name) is not none)
}

// Returns the file name that this router's dump has, or would have.
pub fn dump_of(name: Str) -> Text { "{name}{dump_suffix}" }

// Routers are listed in the order of their dumps' file names, which isn't always that of their own
// names: core-4.dump comes before core.dump.
pub fn sort_key(name: Str) -> Text { dump_of(name) }

// Each start of the name is looked up, since a folder may have many thousands of dumps and copies.
fn starts_with_any(name: [u8], prefixes: Set<List<u8>>) -> Bool {
  claim result == any prefix in prefixes { name.starts_with(prefix) }

  for end in 0..=name.size {
    if prefixes.has(name[..end]) { return true }
  }

  false
}

// Whether the name begins with one of these, or with "." and then one, as an editor's copy does.
fn is_dump_or_copy(name: [u8], dumps: Set<List<u8>>) -> Bool {
  claim result == any dump in dumps { name.starts_with(dump) or name.starts_with("." + dump) }

  starts_with_any(name, dumps) or (name.starts_with(".") and starts_with_any(name[1..], dumps))
}

// Returns the misnamed dumps, in the order of their bytes.
pub fn misnamed_dumps(file_names: [Text]) -> List<Text> {
  claim is_permutation(result, file_names.filter(name => is_misnamed(name, file_names)))
  claim result.is_empty() == every name in file_names { not is_misnamed(name, file_names) }
  claim every at in 1..result.size {
    system.raw_name_bytes(result[at - 1]) <= system.raw_name_bytes(result[at])
  }

  dumps = Set.of(dump_names(file_names).map(name => copy name.bytes))
  prove every dump in dumps {
    any name in file_names { is_dump_name(name) and name == dump }
  }

  prove every name in file_names {
    is_dump_or_copy(name, dumps) == any dump in file_names {
      is_dump_name(dump) and (name.starts_with(dump) or name.starts_with("." + dump))
    }
  }

  misnamed = file_names.filter(name => {
    name.bytes.lower_ascii().contains(dump_suffix) and not is_dump_or_copy(name, dumps)
  })

  // The listing is sorted as text, which puts a byte that isn't UTF-8 after nearly every character.
  misnamed.sorted_by(name => system.raw_name_bytes(name))
}
