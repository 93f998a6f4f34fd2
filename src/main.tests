// These tests run the real main on a simulated machine.
import server/scenarios { CommandResult, run_command, write_file }
import ./samples { forge_to_bo }
import ./wiretap { Sighting }

fn with_tool(scene: fn()) { scenarios.run(main, autostart: false, scene) }

fn play_script(contents: [u8]) -> CommandResult {
  write_file("script.txt", contents)
  run_command("--play script.txt")
}

// Expects the command to have been refused with nothing printed, and returns what it said.
fn refusal(ran: CommandResult) -> Text {
  expect ran.exit_code == 2 and ran.stdout == ""
  ran.stderr
}

const small_campaign: [u8] = embed "../test/small_campaign.out"
const eleven_validators: [u8] = embed "../test/eleven_validators.out"

test "a small campaign prints its histories and its freeze" with scenarios {
  with_tool(() => {
    printed = run_command("--seed 14 --seasons 2 --players 2 --cheaters 1")
    expect printed.exit_code == 0 and printed.stdout.bytes == small_campaign
  })
}

test "a campaign with eleven validators, a denier and a poor network prints its run"
    with scenarios {
  with_tool(() => {
    printed = run_command(
      "--seed 3 --seasons 2 --players 2 --cheaters 1 --validators 11 --liar denier --loss 40"
    )
    expect printed.exit_code == 0 and printed.stdout.bytes == eleven_validators
  })
}

const readme: [u8] = embed "../README.md"
const two_promises: [u8] = embed "../examples/two_promises.txt"

fn readme_shows(lines: [Str]) -> Bool {
  readme.contains(lines.map(line => "    {line}\n").join(""))
}

test "the README shows the example script and what it prints" with scenarios {
  with_tool(() => {
    steps = play_script(two_promises).stdout.cut_text("\n\n").0
    expect readme_shows(two_promises.utf8_lossy().lines()) and readme_shows(steps.lines())
  })
}

// The liar, V4, gives the fifth endorsement at tick 268, when season 2 is well under way.
test "a freeze is printed even if a quorum forms after its checkpoint" with scenarios {
  with_tool(() => {
    printed = run_command("--seed 4057 --seasons 2 --cheaters 4").stdout
    expect printed.contains("season 1, checkpoint  Cy gives cy-4 v1 to Dee\n")
    expect printed.contains("season 1: cy-4 v1 (consumed)")
    expect printed.contains("kept     Cy gives cy-4 v1 to Dee, endorsed by V1 V2 V5 V6\n")
  })
}

// In season 2, only the liar endorses a gift of cy-2 v1, and four others are still free to.
test "a simulation lists no freeze that the liar's endorsement could have got past" with scenarios {
  with_tool(() => {
    printed = run_command("--seed 1328").stdout
    expect printed.lines().filter(line => line.contains("cy-2 v1 ("))
      == ["  season 1: cy-1 v1 (freed), cy-2 v1 (freed)"]
    expect printed.contains(
      "season 1              frozen, then freed by the checkpoint\n    v2   season 3, tick 477 "
    )
  })
}

// In season 1, Bo also sends one in Ann's name, and the liar endorses it.
test "a request in someone else's name isn't counted" with scenarios {
  with_tool(() => {
    printed = run_command("--seed 4 --seasons 2 --players 2 --cheaters 1").stdout
    expect printed.contains("season 1: agreed in round 1, keeps 8 of 10 requests\n")
  })
}

test "a seed repeats a run, and another seed doesn't" with scenarios {
  with_tool(() => {
    first = run_command("--seed 7 --seasons 1")
    expect first.exit_code == 0 and first.stdout.ends_with("\nAudit passed\n")
    expect run_command("--seed 7 --seasons 1") == first
    expect run_command("--seed 8 --seasons 1").stdout.lines()[1..] != first.stdout.lines()[1..]
  })
}

test "settings that can't work are refused" with scenarios {
  with_tool(() => {
    args = each(
      "--validators 5",
      "--players 1",
      "--seasons 0",
      "--loss 100",
      "--loss -1",
      "--cheaters 5",
      "--players 9223372036854775807",
      "--validators 9223372036854775807",
    )

    _ = refusal(run_command(args))
  })
}

test "--no-liar and --liar are refused together, whatever the kind of liar" with scenarios {
  with_tool(() => {
    liar = "--liar{each(" ", "=")}{each("two-faced", "denier", "silent")}"
    said = refusal(run_command(each("--no-liar {liar}", "{liar} --seed 2 --no-liar")))
    expect said.contains("--no-liar") and said.contains("--liar")
  })
}

// Every option but --play, which takes no other, with a value that isn't its default.
const options: List<Text> = [
  "--seed 2", "--seasons 1", "--players 3", "--cheaters 1", "--validators 7", "--liar silent",
  "--no-liar", "--loss 0",
]

test "of any two options, each changes the run, or both are named in refusing it" with scenarios {
  with_tool(() => {
    at = each(1..options.size)
    pair = [copy options[each(0..at)], copy options[at]]
    both = run_command(pair.join(" "))
    for option in pair {
      if both.exit_code == 0 {
        expect run_command(option).stdout != both.stdout
      } else {
        expect both.exit_code == 2 and both.stderr.contains(option.cut(' ').0)
      }
    }
  })
}

test "the options that are tried in pairs are all that --help lists" with scenarios {
  with_tool(() => {
    rows = run_command("--help").stdout
      .lines()
      .map(line => line.words().list())
      .filter_map(words => if words is [name, ..] and name.starts_with("--") {
        "{name}"
      } else {
        none
      })

    expect rows == options.map(option => "{option.cut(' ').0}") + ["--play"]
  })
}

test "with no cheaters, nothing freezes" with scenarios {
  with_tool(() => {
    printed = run_command("--cheaters 0 --no-liar --seasons 1").stdout
    expect printed.contains("\nCheaters: none\nLiar: none\n")
    expect printed.ends_with("\nNo freezes\n\nAudit passed\n")
  })
}

// The command, but with evidence that a second final action spent Ann's first forge.
fn main_with_double_spend() -> u8 {
  played = campaign.play(Settings { seasons: 1, players: 2 })
  var evidence = played.record().evidence()
  evidence.sightings[forge_to_bo()] = Sighting { is_requested: true, final_at: 1 }
  conclude(:simulated(played), evidence)
}

test "a failed audit prints each violation, and exits with 1" with scenarios {
  scenarios.run(main_with_double_spend, autostart: false, () => {
    printed = run_command("")
    expect printed.exit_code == 1 and not printed.stdout.contains("Audit passed")
    expect printed.stdout.lines().last_items(2) == [
      "Audit FAILED: a version of a piece was consumed by two final actions",
      "Audit FAILED: a checkpoint dropped a final action",
    ]
  })
}

test "a script is played, and its end closes the season" with scenarios {
  with_tool(() => {
    write_file("script.txt", "players 2\nBo gives bo-forge v1 to Ann\n")
    printed = run_command(each("--play script.txt", "--play=script.txt"))
    expect printed.exit_code == 0 and printed.stderr == ""
    expect printed.stdout.lines() == [
      "2: Bo gives bo-forge v1 to Ann: final, endorsed by V1 V2 V3 V4 V5 V6",
      "end: season 1 closes",
      "  line 2 kept, left out by nobody",
      "",
      "Pieces",
      "  ann-forge: owned by Ann",
      "    v1   at the start          dealt to Ann",
      "  bo-forge: owned by Ann",
      "    v1   at the start          dealt to Bo",
      "    v2   season 1, line 2      Bo gives bo-forge v1 to Ann",
      "",
      "No freezes",
      "",
      "Audit passed",
    ]
  })
}

test "a bare CR ends a line, so a comment doesn't swallow the steps" with scenarios {
  with_tool(() => {
    printed = play_script(
      "# mine\rplayers 2\r\n\rAnn crafts ann-1 with ann-forge v1\nAnn gives ann-1 v1 to Bo\rclose\r"
    )
    expect printed.exit_code == 0
      and printed.stdout.lines().first_items(6) == [
        "4: Ann crafts ann-1 with ann-forge v1: final, endorsed by V1 V2 V3 V4 V5 V6",
        "5: Ann gives ann-1 v1 to Bo: final, endorsed by V1 V2 V3 V4 V5 V6",
        "6: season 1 closes",
        "  line 4 kept, left out by nobody",
        "  line 5 kept, left out by nobody",
        "end: season 2 closes",
      ]
  })
}

test "a script's first wrong line is named, and nothing is played" with scenarios {
  with_tool(() => {
    text = "players 2\nAnn crafts ann-1 with ann-forge v1\n\nAnn gives ann-1 v1 to Cy\ncut V7\n"
    expect refusal(play_script(text)) == "pieces: line 4: there's no such player: Cy\n"
  })
}

test "a wrong replace, or a setting below one, is named and nothing is played" with scenarios {
  with_tool(() => {
    (text, message) = each(
      ("players 2\nreplace V6\nreplace V7\n", "line 3: there's no such validator: V7"),
      ("close\nreplace V1 V2\n", "line 2: replace takes exactly one validator"),
      (
        "replace V1\nplayers 3\n",
        "line 2: a setting can only be given once, before the first step",
      ),
    )

    expect refusal(play_script(text)) == "pieces: {message}\n"
  })
}

test "a validators line vouches for the liar past a stray comma, but not past a step"
    with scenarios {
  with_tool(() => {
    (text, start) = each(
      ("liar V7\nAnn, gives ann-1 v1 to Bo\nvalidators 7\n", "line 2: the right form is"),
      ("liar V7\nAnn gives, ann-1 v1 to Bo\nvalidators 7\n", "line 1: there's no such validator"),
      ("liar V9\nclose\nvalidators 9\n", "line 1: there's no such validator"),
    )

    expect refusal(play_script(text)).starts_with("pieces: {start}")
  })
}

test "an error says what's really wrong with the line" with scenarios {
  with_tool(() => {
    (line, words) = each(
      ("Ann gives ann-1 v1 to Bo shown to V1", "to Bo[, shown to V1 V2 ...][, hidden]"),
      ("Ann crafts ann-1 with ann-forge v0", "ann-forge v1[, shown to V1 V2 ...][, hidden]"),
      ("Ann gives ann-1 v1 to Zed", "no such player: Zed"),
      ("swap V1", "replace"),
    )

    said = refusal(play_script("close\n{line}\n"))
    expect said.starts_with("pieces: line 2: ") and said.contains(words)
  })
}

test "bytes that aren't UTF-8 make a step malformed, but not a comment" with scenarios {
  with_tool(() => {
    contents = concat(["# caf", [u8(0xe9)], "\nclose", [u8(0xe9)]])
    expect refusal(play_script(contents)).starts_with("pieces: line 2: ")
  })
}

test "--play needs a readable file, and no other option" with scenarios {
  with_tool(() => {
    write_file("script.txt", "close\n")
    args = each(
      "--play",
      "--play missing.txt",
      "--play .",
      "--play script.txt --seed 1",
      "--no-liar --play script.txt",
      "--play=script.txt --players=4",
      "--play script.txt --help",
      "--play script.txt --play script.txt",
      "--play script.txt script.txt",
    )

    expect refusal(run_command(args)) != ""
  })
}
