// The ways in which a run can end.
import io

// `has_findings` is for a flagged entry, a disagreement or a difference, but not for a wider entry.
pub table Verdict | exit_code: u8 {
  clean           | 0
  has_findings    | 1
  incomplete      | 2
}

pub fn give_up(reason: LogLine) -> u8 {
  io.report(Verdict.incomplete.exit_code, "ssm-audit: {reason}")
}
