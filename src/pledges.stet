// What an honest validator may sign in one season. Safety rests on these rules alone, and not on
// when messages arrive or timers fire.
import ./actions { Action, ActionSet }
import ./checkpoints { Proposal, Report, Vote }
import ./committee { Committee }
import ./ledger { Ledger }
import ./signatures { Signed, SigningKey }

// A vote, and the proposal that it answered.
pub data Ballot { vote: Vote, proposal: Proposal }

pub type Pledges {
  key: SigningKey,
  pub readonly committee: Committee,
  pub readonly season: Size,
  pub readonly endorsed: ActionSet = ActionSet.new(),
  pub readonly round: Size = 0,  // 0 while the season is open
  last_vote: Vote? = none,
  pub readonly reports: ProofOnly<List<Report>> = proof_only([]),
  pub readonly ballots: ProofOnly<List<Ballot>> = proof_only([]),
}
  // Every report lists exactly what was endorsed, so nothing is endorsed after the first one.
  claim every report in @reports {
    0 < report.round <= @round and identical(report.endorsed, @endorsed)
  }
  // Every report names the latest vote before its round.
  claim every report in @reports { is_latest(report.last_vote, @ballots, report.round) }
  claim is_latest(@last_vote, @ballots, @round + 1)
  // Every vote follows from a quorum of reports for its own season and round.
  claim every ballot in @ballots {
    ballot.vote.season == @season
      and ballot.vote.round <= @round
      and ballot.vote.season == ballot.proposal.season
      and ballot.vote.round == ballot.proposal.round
      and ballot.proposal.has_quorum(@committee)
      and ballot.proposal.leads_to(@committee, ballot.vote.checkpoint)
  }
  // There's at most one vote in a round.
  claim every a in @ballots {
    every b in @ballots { a.vote.round != b.vote.round or a.vote == b.vote }
  }
  // Nothing that was signed is ever forgotten.
  claim every method {
    (every action: Action {
      if (old @endorsed).has(action) { @endorsed.has(action) }
    })
      and extends(@reports, old @reports)
      and extends(@ballots, old @ballots)
  }

spec fn extends<T: Exact>(now: [T], earlier: [T]) -> Bool {
  earlier.size <= now.size and identical(now[..earlier.size], earlier)
}

// True if `vote` is the last of those before the round, or is none and there weren't any.
pub spec fn is_latest(vote: Vote?, ballots: [Ballot], round: Int) -> Bool {
  if vote is some(latest) {
    latest.round < round
      and (any ballot in ballots { ballot.vote == latest })
      and every ballot in ballots { not latest.round < ballot.vote.round < round }
  } else {
    every ballot in ballots { ballot.vote.round >= round }
  }
}

pub fn Pledges.new(key: SigningKey, take committee: Committee, season: Size) -> Pledges {
  Pledges { key, committee, season }
}

pub fn Pledges.is_open(self) -> Bool { @round == 0 }

// Endorses a player's request. Asking again gets the same answer while the season is open and the
// action hasn't been applied.
pub fn Pledges.endorse(edit self, request: Signed<Action>, ledger: Ledger) -> Signed<Action>? {
  spec action = request.statement.value

  // Only the owner's own request is endorsed, and only for versions that haven't been consumed.
  claim if result is not none {
    request.signer == :player(action.player)
      and every input in action.inputs { ledger.is_held_by(input, action.player) }
  }

  // A fair request is refused only if the season has closed or a rival came first.
  claim (result is not none)
    == (@is_open()
      and action.season == @season
      and request.signer == :player(action.player)
      and ledger.refusal(action) is none
      and every input in action.inputs {
        (old @endorsed).holder(input) is none or (old @endorsed).holder(input) == action
      })

  // What's signed is recorded, and no earlier endorsement is forgotten.
  claim if result is some(endorsement) { endorsement.statement.value == action }
  claim every other: Action {
    @endorsed.has(other) == ((old @endorsed).has(other) or (result is not none and other == action))
  }

  wanted = request.statement.value
  if not @is_open() or wanted.season != @season { return none }
  if request.signer != :player(wanted.player) or ledger.refusal(wanted) is not none { return none }
  if @endorsed.add(wanted) { @key.sign(wanted) } else { none }
}

// Moves to a later round, which closes the season if it was open.
pub fn Pledges.enter_round(edit self, round: Size) -> Signed<Report> {
  require round > @round

  claim @round == round and identical(@endorsed, old @endorsed)
  claim identical(@reports, old @reports + [result.statement.value])

  report = Report { season: @season, round, endorsed: @endorsed, last_vote: @last_vote }
  @round = round
  @reports = proof_only(@reports + [report])
  @key.sign(report)
}

// Votes on the first sound proposal for the current round.
pub fn Pledges.vote(edit self, proposal: Proposal) -> Signed<Vote>? {
  // An earlier season's proposal would drop this season's final actions, so it gets no vote.
  claim (result is not none)
    == (not @is_open()
      and proposal.season == @season
      and proposal.round == @round
      and proposal.has_quorum(@committee)
      and every ballot in old @ballots { ballot.vote.round != @round })

  claim if result is some(signed) {
    identical(@ballots, old @ballots + [Ballot { vote: signed.statement.value, proposal }])
  } else {
    identical(self, old self)
  }

  if proposal.season != @season or proposal.round != @round { return none }
  if @is_open() or @last_vote?.round == @round or not proposal.has_quorum(@committee) {
    return none
  }

  vote = Vote { season: @season, round: @round, checkpoint: proposal.checkpoint(@committee) }
  @last_vote = vote
  @ballots = proof_only(@ballots + [Ballot { vote, proposal }])
  @key.sign(vote)
}
