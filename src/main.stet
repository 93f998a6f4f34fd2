// Simulates a campaign or plays a script, and prints each piece's history.
import cli
import io
import ./audit { Evidence, Violation }
import ./campaign { Campaign, Settings }
import ./chronicle { print_chronicle }
import ./heading { heading }
import ./playback { Playback }
import ./record { Record }
import ./script

type Run = simulated(Campaign) | scripted(Playback)

fn main() -> u8 {
  // The run that's printed is the one that's audited, and the audit sets the exit code.
  claim before conclude(played, evidence) { identical(evidence, played.record().evidence()) }
  claim (campaign.play never called and playback.play never called)
    or (last conclude returned code and code == result)

  settings = read_settings() catch e { return cli.report(e) }
  played: Run = if settings.play is some(file) {
    contents = io.read(file.path()) catch e { return io.report(2, "pieces: {e}") }
    parsed = script.parse(contents.utf8_lossy()) catch bad {
      return io.report(2, "pieces: line {bad.number}: {bad.problem.message()}")
    }

    :scripted(playback.play(parsed))
  } else {
    :simulated(campaign.play(settings))
  }

  conclude(played, played.record().evidence())
}

fn read_settings() -> Settings {
  // The settings can't show whether an option was given with its default value.
  args = Env.args()
  given = args.map(arg => arg.cut('=').0)
  if given.has("--liar") and given.has("--no-liar") {
    fail cli.invalid("pieces", "--liar and --no-liar can't both be given")
  }

  if given.has("--play") and args.size > (if args[0] == "--play" { 2 } else { 1 }) {
    fail cli.invalid("pieces", "--play takes one file, and no other option")
  }

  cli.read<Settings>("pieces")
}

fn Run.record(self) -> Record {
  claim if self is :simulated(played) { identical(result, played.record()) }
  claim if self is :scripted(played) { identical(result, played.stage.record()) }

  match self {
    :simulated(played) => played.record()
    :scripted(played) => played.stage.record()
  }
}

fn Run.print<E>(self, violations: [Violation], print: fn(Str) fails E) {
  match self {
    :simulated(played) => for line in heading(played) { print(line) }
    :scripted(played) => for line in played.lines { print(line) }
  }

  print_chronicle(@record(), violations, print)
}

// Audits the run and prints it. Returns the exit code.
fn conclude(played: Run, evidence: Evidence) -> u8 {
  claim result == 3 or result == if audit.violations(evidence).is_empty() { 0 } else { 1 }

  violations = audit.violations(evidence)
  io.with_stdout(add => played.print(violations, line => add("{line}\n"))) catch e {
    return io.report(3, "pieces: the output is incomplete: {e}")
  }

  if violations.is_empty() { 0 } else { 1 }
}
