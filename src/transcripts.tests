// Helpers for tests that read all that a script prints.
import ./audit { violations }
import ./playback { Playback, play }
import ./script { parse }

pub fn transcript(played: Playback) -> Text {
  var printed = ""
  played.print(violations(played.stage.record().evidence()), line => printed.add("{line}\n"))
  printed
}

pub fn expect_transcript(script: Str, expected: Str) {
  expect transcript(play(parse(script))) == "{expected}\n"
}
