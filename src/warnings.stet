// Writes warnings on standard error.
import system

// Something that's wrong with a file, such as a dump or an inventory. There's no line if it's about
// the file as a whole.
pub data Fault { line: Size?, reason: Text }

pub fn warn(message: Str) { Log.line("ssm-audit: {system.unquoted_line(message)}") }

pub fn warn_of_faults(file_name: Str, faults: [Fault]) {
  for fault in faults {
    place = if fault.line is some(line) { "{file_name}:{line}" } else { "{file_name}" }
    warn("{place}: {fault.reason}")
  }
}
