import ./samples { ann, bo, combine, craft, forge_to_bo, forge_to_cy, give, piece, six }
import ./signatures { issue_key }

fn report_of(endorsed: [Action], take last_vote: Vote? = none) -> Report {
  var set = ActionSet.new()
  for action in endorsed { _ = set.add(action) }
  Report { season: 1, round: 2, endorsed: set, last_vote }
}

// The reports come from validators 0, 1, 2 and so on.
fn proposal_of(reports: [Report]) -> Proposal {
  var roll = Roll.new<Report>()
  for member, report in reports { roll.put(issue_key(:validator(member)).sign(report)) }
  Proposal { season: 1, round: 2, reports: roll }
}

fn kept_from(endorsements: [List<Action>]) -> List<Action> {
  proposal_of(endorsements.map(endorsed => report_of(endorsed))).checkpoint(six).kept
}

test "a final action is kept though one endorser is unheard and another denies it" {
  expect kept_from([
    [forge_to_bo()],
    [forge_to_bo()],
    [forge_to_bo()],
    [forge_to_cy()],
    [forge_to_cy()],
  ]) == [forge_to_bo()]
}

test "an even split frees the piece, and other actions are kept" {
  first: List<Action> = [forge_to_bo(), craft(bo)]
  second: List<Action> = [forge_to_cy(), craft(bo)]
  expect kept_from([first, first, first, second, second, second]) == [craft(bo)]
}

test "an action that lost one of its pieces frees the others" {
  both = combine(ann, [piece(ann, 1), piece(ann, 2)])
  gift = give(ann, [piece(ann, 2)], bo)
  expect kept_from([[both], [gift], [gift], [gift], [gift], [gift]]) == [gift]
}

test "an action that only a liar reports isn't kept" {
  expect kept_from([[], [], [], [], [forge_to_bo()]]) == []
}

test "a checkpoint that may have been decided is repeated, whatever else was endorsed" {
  voted =
    report_of([forge_to_bo()], Vote { season: 1, round: 1, checkpoint: Checkpoint { kept: [] } })
  fresh = report_of([forge_to_bo()])
  expect proposal_of([fresh, fresh, voted, voted, voted]).checkpoint(six).kept == []
  expect proposal_of([fresh, fresh, fresh, voted, voted]).checkpoint(six).kept == [forge_to_bo()]
}

test "a proposal needs a quorum of reports for its own season and round" {
  report = report_of([])
  four = List.filled(4, report)
  expect proposal_of(four + [report]).has_quorum(six)
  stale = each(Report { ..report, round: 1 }, Report { ..report, season: 2 })
  expect not proposal_of(four + [stale]).has_quorum(six)
}
