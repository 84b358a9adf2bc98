// Other modules' tests make their routers with this.
import ./warnings { Fault }

pub fn sample_router(
  name: Str,
  anycast_rps: [u32] = [],
  entries: [Entry] = [],
  is_damaged: Bool = false,
) -> Router {
  require entries.all(entry => entry.is_valid())

  faults: List<Fault> = if is_damaged { [Fault { line: none, reason: "cut short" }] } else { [] }
  Router(name, Dump { anycast_rps, entries, faults })
}
