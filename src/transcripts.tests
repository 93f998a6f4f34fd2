// Helpers for tests that read all that a run prints.
import ./audit { violations }
import ./chronicle { print_chronicle }
import ./playback { play }
import ./record { Record }
import ./script { parse }

// The opening is the lines that come before the chronicle.
pub fn transcript(opening: [Text], record: Record) -> Text {
  var printed = "{opening.join("\n")}\n"
  print_chronicle(record, violations(record.evidence()), line => printed.add("{line}\n"))
  printed
}

pub fn expect_transcript(script: Str, expected: Str) {
  played = play(parse(script))
  expect transcript(played.lines, played.stage.record()) == "{expected}\n"
}
