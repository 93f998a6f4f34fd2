// Simulates a campaign, and prints each piece's history.
import cli
import io
import ./audit
import ./campaign { Settings }
import ./chronicle { chronicle }

fn main() -> u8 {
  settings = cli.read<Settings>("pieces") catch e { return cli.report(e) }
  played = campaign.play(settings)
  violations = audit.violations(played.evidence())
  io.with_stdout(add => add(chronicle(played, violations))) catch e {
    return io.report(3, "pieces: the output is incomplete: {e}")
  }

  if violations.is_empty() { 0 } else { 1 }
}
