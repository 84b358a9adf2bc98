// What the audit knows about one router.
import ./parser { Dump }
import ./routes { Entry }

pub type Router {
  pub readonly name: Text,
  pub readonly anycast_rps: List<u32>,  // The address of each anycast set that it's a member of.
  pub readonly entries: List<Entry>,
  pub readonly is_intact: Bool,  // If not, the router may have entries that aren't here.
}
  claim every entry in @entries { entry.is_valid() }

pub fn Router.new(name: Str, take dump: Dump) -> Router {
  proved require dump.entries.all(entry => entry.is_valid())
  claim result.name == name and result.entries == (old dump).entries
  claim result.anycast_rps == (old dump).anycast_rps
  claim result.is_intact == (old dump).faults.is_empty()

  Router {
    name,
    anycast_rps: dump.anycast_rps,
    entries: dump.entries,
    is_intact: dump.faults.is_empty(),
  }
}

pub fn Router.mark_damaged(edit self) { @is_intact = false }
