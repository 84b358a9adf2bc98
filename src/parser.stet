// The way to the Python parser, legacy/route_dump.py. parser.py answers the port.
import grants
import ./routes { Entry }
import ./warnings { Fault }

pub data Dump { anycast_rps: List<u32>, entries: List<Entry>, faults: List<Fault> }
pub data Unreadable { reason: Text }

pub port Parser {
  // The parser turns a bad line into a Fault, but its word isn't taken for that. An invalid entry
  // that it does return is a bug in the parser, and stops the run before anything is reported.
  parse(folder: grants.Readable, file_name: Str) reads folder -> Dump fails Unreadable
    guarded claim if succeeds { result.entries.all(entry => entry.is_valid()) }

  // A dump's version differs once it's replaced, or has another size or modification time. The
  // parser is asked for these, since it follows some links that `io.stat` would refuse.
  versions(folder: grants.Readable, file_names: [Text]) reads folder -> List<Text>
    guarded claim result.size == file_names.size
}
