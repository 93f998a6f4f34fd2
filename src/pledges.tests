import ./samples { ann, bo, certified, craft, cy, forge, forge_to_bo, forge_to_cy, give, six }
import ./signatures { Roll, issue_key }

fn pledges_of(member: Size) -> Pledges { Pledges.new(issue_key(:validator(member)), six) }

fn Pledges.accepts(edit self, action: Action) -> Bool {
  @endorse(issue_key(:player(action.player)).sign(action), Ledger.new(3)) is not none
}

// A proposal from five validators who each endorsed these actions.
fn proposal_with(endorsed: [Action], round: Size) -> Proposal {
  var reports = Roll.new<Report>()
  for member in 1..6 {
    var pledges = pledges_of(member)
    for action in endorsed { _ = pledges.accepts(action) }
    reports.put(pledges.enter_round(round))
  }

  Proposal { season: 1, round, reports }
}

test "only the first action on a version is endorsed, as often as it's asked for" {
  var pledges = pledges_of(0)
  expect pledges.accepts(forge_to_bo())
  expect not pledges.accepts(forge_to_cy())
  expect pledges.accepts(forge_to_bo())
}

test "a theft, a forged request or another season's request locks nothing" {
  var pledges = pledges_of(0)
  expect not pledges.accepts(give(bo, [forge(ann)], cy))
  expect not pledges.accepts(craft(ann, season: 2))
  expect pledges.endorse(issue_key(:player(bo)).sign(craft(ann)), Ledger.new(3)) is none
  expect pledges.endorse(issue_key(:validator(ann)).sign(craft(ann)), Ledger.new(3)) is none
  expect pledges.endorsed.list() == []
}

test "nothing is endorsed after a report" {
  var pledges = pledges_of(0)
  expect pledges.accepts(craft(ann))
  expect pledges.enter_round(1).statement.endorsed.list() == [craft(ann)]
  expect not pledges.accepts(craft(bo))
}

test "a validator votes once in a round, and reports that vote in the next" {
  var pledges = pledges_of(0)
  _ = pledges.enter_round(1)
  expect pledges.vote(proposal_with([], 2)) is none
  vote = pledges.vote(proposal_with([craft(ann)], 1)) else panic("it should vote")
  expect vote.statement.checkpoint.kept == [craft(ann)]
  expect pledges.vote(proposal_with([], 1)) is none
  expect pledges.enter_round(2).statement.last_vote == vote.statement.value
  expect pledges.vote(proposal_with([], 1)) is none
}

test "a proposal without a quorum gets no vote" {
  var pledges = pledges_of(0), reports = Roll.new<Report>()
  reports.put(pledges.enter_round(1))
  expect pledges.vote(Proposal { season: 1, round: 1, reports }) is none
}

test "the next season starts with no endorsements and no vote" {
  var pledges = pledges_of(0)
  expect pledges.accepts(craft(ann))
  _ = pledges.enter_round(1)
  vote = pledges.vote(proposal_with([], 1)) else panic("it should vote")

  pledges.open_next_season(certified(vote.statement.value))
  gift = forge_to_bo(season: 2)
  expect not pledges.accepts(craft(ann)) and pledges.accepts(gift)

  report = pledges.enter_round(1).statement
  expect report.season == 2 and report.endorsed.list() == [gift] and report.last_vote is none
  expect pledges.vote(proposal_with([], 1)) is none
}
