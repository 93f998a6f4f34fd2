// The memory to play a request grows in step with its pieces.
import sim
import ./audit { violations }
import ./playback { play }
import ./script { parse }

fn crafts(count: Size) -> Text {
  List.filled_by(count, at => "Ann crafts ann-{at + 1} with ann-forge v{at + 1}\n").join("")
}

fn bundle(count: Size, number: Size = 1) -> Text {
  List.filled_by(count, at => "ann-{at + 1} v{number}").join(" + ")
}

// All that playing and auditing the script asks the heap for, which is more than it ever holds.
fn bytes_to_play(text: Str) -> Int {
  script = parse(text)
  sim.bytes_allocated(() => {
    expect violations(play(script).stage.record().evidence()) == []
  })
}

test "combining pieces takes less memory than crafting them did" {
  to_craft = bytes_to_play(crafts(500))
  expect bytes_to_play("{crafts(500)}Ann combines {bundle(500)}") - to_craft < to_craft
}

test "whatever becomes of a request, twice the pieces take about twice the memory to play" {
  is_gift = each(false, true)
  (before, options, after) = each(
    ("", "", ""),
    ("", ", hidden", ""),
    ("", ", shown to V1 V2 V3 V4", ""),
    ("", ", shown to V6", "replace V6"),
    ("cut V1", "", "close\nreplace V6\njoin V1"),
    ("Ann gives ann-1 v1 to Cy, shown to V1 V2 V3", "", ""),
  )

  [small, large] = [100, 200].map(count => {
    request = if is_gift { "gives {bundle(count)} to Bo" } else { "combines {bundle(count)}" }
    without = "liar V6\n{crafts(count)}{before}\n"
    bytes_to_play("{without}Ann {request}{options}\n{after}") - bytes_to_play("{without}{after}")
  }) else panic("there are two sizes")

  expect large < small * 5 / 2
}
