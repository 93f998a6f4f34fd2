// Plays random scripts, and checks them against the slow model and against the rules themselves.
import ./actions { Action, Version }
import ./playback { play, play_step }
import ./script { Request, parse }
import ./script_model { random_script }
import ./stage { Stage }
import ./transcripts { transcript }

type CommitteeSize = Size where 6 <= it <= 12

test "any script prints what the model does, and passes the audit" (
  seed: Int,
  size: CommitteeSize,
  has_liar: Bool,
) {
  (replaces, is_tight) = (each(false, true), each(false, true))
  model = random_script(seed, size, has_liar, step_count: 60, replaces, is_tight)
  played = play(parse(model.script.join("\n")))
  expect played.lines == model.printed
  listed = played.stage.record()
    .freezes()
    .flat_map(freeze => { freeze.versions.map(version => (freeze.season, version)) })

  expect Set.of(listed) == model.frozen
  expect transcript(played.lines, played.stage.record()).ends_with("\nAudit passed\n")
}

test "the random scripts reach every kind of row" {
  replaces = each(false, true)
  printed = List
    .filled_by(20, seed => {
      random_script(seed, size: 6, has_liar: true, step_count: 60, replaces).printed.join("\n")
    })
    .join("\n")

  expect printed.contains("is replaced") == replaces
  for words in [
    ": final", ": short", "cut off", "illegal move", "is spent", "is unknown", "is Bo's",
    "rival on", "frozen: ", " kept", " dropped", "too few to close",
  ] {
    expect printed.contains(words)
  }
}

// This reads only the printed rows, and knows nothing of how a checkpoint is worked out.
test "a request that's called final is kept, and no version is in two that are kept" (
  seed: Int,
  size: CommitteeSize,
  has_liar: Bool,
) {
  model = random_script(seed, size, has_liar, step_count: 60, replaces: each(false, true))
  script = parse(model.script.join("\n"))
  requests = Map.of_pairs(script.steps.filter_map(((line, step)) => {
    if step is :request(request) { ("{line}", request.action(1)) } else { none }
  }))

  var final = Set<Action>(), spent = Set<Version>()
  for row in play(script).lines {
    if row.contains(": final, ") { final.add(requests[row.cut(':').0]) }
    if row.words().list() is ["line", line, "dropped,", ..] { expect not final.has(requests[line]) }
    if row.words().list() is ["line", line, "kept,", ..] {
      final.swap_remove(requests[line])
      for input in requests[line].inputs { expect spent.add(input) }
    }
  }

  expect final.is_empty()
}

// The outcomes come from the seats' own records, and the freezes from the wiretap.
test "the wiretap and the seats agree on who endorsed each request, and on whom that binds" (
  seed: Int,
  size: CommitteeSize,
) {
  model = random_script(seed, size, has_liar: true, step_count: 60, replaces: true)
  script = parse(model.script.join("\n"))
  var stage = Stage.new(script.cast)
  for (line, step) in script.steps {
    _ = play_step(edit stage, line, step)
    season = stage.season()
    for action, sighting in stage.wiretap.sightings {
      if action.season < season { continue }
      for member, seat in stage.seats {
        is_pledged = seat.liar is none and seat.validator.pledges.endorsed.has(action)
        expect sighting.endorsers.has(member) == seat.has_endorsed(action)
        expect sighting.binds(member) == is_pledged
      }
    }
  }
}

// Gives the request every chance but the liar's help: everyone joins, every certificate is sent,
// and every honest validator is asked.
fn can_be_made_final(take stage: Stage, earlier: [Request], request: Request) -> Bool {
  for member in 0..stage.seats.size { stage.join(member) }
  for other in earlier {
    _ = stage.request(0, Request { ..other, shown_to: Set(), is_hidden: false })
  }

  honest = stage.committee.members.filter(member => stage.seats[member].liar is none)
  stage.request(0, Request { ..request, shown_to: Set.of(honest) }).is_final
}

// The validators are the judges here, and no model says what's frozen.
test "no request on a frozen version can become final without the liar's help" (
  seed: Int,
  size: CommitteeSize,
) {
  set_time_limit(120s)

  replaces = each(false, true)
  model = random_script(seed, size, has_liar: true, step_count: 60, replaces, is_tight: true)
  script = parse(model.script.join("\n"))
  var stage = Stage.new(script.cast), this_season = List<Request>()
  for (line, step) in script.steps {
    event = play_step(edit stage, line, step)
    if step is :request(request) { this_season.push(request) }
    if event is :closed(some(_)) { this_season.clear() }

    :requested(outcome) = event else continue
    for request in this_season {
      if request.inputs.any(input => outcome.frozen.has(input)) {
        expect not can_be_made_final(stage, this_season, request)
      }
    }
  }
}
