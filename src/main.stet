// Simulates a campaign, and prints each piece's history.
import cli
import io
import ./audit { Evidence }
import ./campaign { Campaign, Settings }
import ./chronicle { chronicle }

fn main() -> u8 {
  // The run that's printed is the one that's audited, and the audit sets the exit code.
  claim before conclude(played, evidence) { identical(evidence, played.evidence()) }
  claim campaign.play never called or (last conclude returned code and code == result)

  settings = cli.read<Settings>("pieces") catch e { return cli.report(e) }
  played = campaign.play(settings)
  conclude(played, played.evidence())
}

// Audits the run and prints it. Returns the exit code.
fn conclude(played: Campaign, evidence: Evidence) -> u8 {
  claim result == 3 or result == if audit.violations(evidence).is_empty() { 0 } else { 1 }

  violations = audit.violations(evidence)
  io.with_stdout(add => add(chronicle(played, violations))) catch e {
    return io.report(3, "pieces: the output is incomplete: {e}")
  }

  if violations.is_empty() { 0 } else { 1 }
}
