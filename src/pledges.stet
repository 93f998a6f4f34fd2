// What an honest validator may sign. Safety rests on these rules alone, and not on when messages
// arrive or timers fire. The validator's key is here and nowhere else.
import ./actions { Action, ActionSet, Version, conflict, overlap }
import ./checkpoints { Proposal, Report, Vote }
import ./committee { Committee }
import ./ledger { Ledger }
import ./signatures { Certificate, Node, Roll, Signed, SigningKey }

// A vote, and the proposal that it answered.
pub data Ballot { vote: Vote, proposal: Proposal }

pub type Pledges {
  key: SigningKey,
  pub readonly committee: Committee,
  pub readonly season: Size = 1,
  pub readonly endorsed: ActionSet = ActionSet.new(),
  pub readonly round: Size = 0,  // 0 while the season is open
  last_vote: Vote? = none,
  // All that it has signed, in any season.
  pub readonly endorsements: ProofOnly<List<Action>> = proof_only([]),
  pub readonly reports: ProofOnly<List<Report>> = proof_only([]),
  pub readonly ballots: ProofOnly<List<Ballot>> = proof_only([]),
  // The requests that it endorsed, as their senders signed them.
  pub readonly requests: ProofOnly<List<Signed<Action>>> = proof_only([]),
  // What ended each earlier season.
  pub readonly decisions: ProofOnly<List<Certificate<Vote>>> = proof_only([]),
}
  // It has left each earlier season on a quorum's votes.
  claim @decisions.size == @season - 1
  claim every at, decision in @decisions {
    decision.statement.season == at + 1 and decision.is_valid(@committee)
  }
  // It never endorses an action on a version that an earlier season's checkpoint consumed.
  claim every action in @endorsements {
    every decision in @decisions {
      if decision.statement.season < action.season {
        every kept in decision.statement.checkpoint.kept { not overlap(kept, action) }
      }
    }
  }
  // It only endorses what the action's own player has asked for.
  claim every action in @endorsements { is_requested(@requests, action) }
  // It holds on to all of this season's endorsements, and to none from before.
  claim every action in @endorsements { 1 <= action.season <= @season }
  claim lists_endorsements(@endorsed, @endorsements, @season)
  // It never endorses two actions on one version in the same season.
  claim every a in @endorsements {
    every b in @endorsements { a.season != b.season or not conflict(a, b) }
  }
  // Every report lists exactly what its season endorsed, so nothing is endorsed after the first.
  claim every report in @reports {
    report.season < @season or (report.season == @season and 0 < report.round <= @round)
  }
  claim every report in @reports {
    lists_endorsements(report.endorsed, @endorsements, report.season)
  }
  // Every report names the season's latest vote before its round.
  claim every report in @reports {
    is_latest(report.last_vote, @ballots, report.season, report.round)
  }
  claim is_latest(@last_vote, @ballots, @season, @round + 1)
  // Every vote follows from a quorum of reports for its own season and round.
  claim every ballot in @ballots {
    ballot.vote.season < @season or (ballot.vote.season == @season and ballot.vote.round <= @round)
  }
  claim every ballot in @ballots { ballot.is_justified(@committee) }
  // There's at most one vote in a round.
  claim every a in @ballots {
    every b in @ballots {
      a.vote.season != b.vote.season or a.vote.round != b.vote.round or a.vote == b.vote
    }
  }
  // Nothing that was signed is ever taken off the record.
  claim every method { @continues(old self) }

pub spec fn is_requested(requests: [Signed<Action>], action: Action) -> Bool {
  any request in requests {
    request.statement.value == action and request.signer == :player(action.player)
  }
}

pub spec fn lists_endorsements(set: ActionSet, endorsements: [Action], season: Size) -> Bool {
  every action: Action {
    set.has(action) == (action.season == season and endorsements.has(action))
  }
}

// True if `vote` is the season's last before the round, or is none and there weren't any.
pub spec fn is_latest(vote: Vote?, ballots: [Ballot], season: Size, round: Int) -> Bool {
  if vote is some(latest) {
    latest.season == season
      and latest.round < round
      and (any ballot in ballots { ballot.vote == latest })
      and every ballot in ballots {
        ballot.vote.season != season or not latest.round < ballot.vote.round < round
      }
  } else {
    every ballot in ballots { ballot.vote.season != season or ballot.vote.round >= round }
  }
}

pub spec fn Ballot.is_justified(self, committee: Committee) -> Bool {
  @vote.season == @proposal.season
    and @vote.round == @proposal.round
    and @proposal.has_quorum(committee)
    and @proposal.leads_to(committee, @vote.checkpoint)
}

// True if these are the same validator's pledges, with all that the earlier ones had signed.
pub spec fn Pledges.continues(self, earlier: Pledges) -> Bool {
  @signer() == earlier.signer()
    and identical(@committee, earlier.committee)
    and extends(@endorsements, earlier.endorsements)
    and extends(@reports, earlier.reports)
    and extends(@ballots, earlier.ballots)
}

spec fn extends<T: Exact>(now: [T], earlier: [T]) -> Bool {
  earlier.size <= now.size and identical(now[..earlier.size], earlier)
}

pub fn Pledges.new(key: SigningKey, take committee: Committee) -> Pledges {
  Pledges { key, committee }
}

pub fn Pledges.signer(self) -> Node { @key.owner }

pub fn Pledges.is_open(self) -> Bool { @round == 0 }

// Endorses a player's request. Asking again gets the same answer while the season is open and the
// action hasn't been applied.
pub fn Pledges.endorse(edit self, request: Signed<Action>, ledger: Ledger) -> Signed<Action>? {
  // The ledger has applied every earlier checkpoint.
  proved require every decision in @decisions {
    every kept in decision.statement.checkpoint.kept { ledger.applied.has(kept) }
  }

  spec action = request.statement.value

  // Only the owner's own request is endorsed, and only for versions that haven't been consumed.
  claim if result is not none {
    request.signer == :player(action.player)
      and every input in action.inputs { ledger.is_held_by(input, action.player) }
  }

  // A fair request is refused only if the season has closed or a rival came first.
  claim (result is not none)
    == (@is_open()
      and action.season == @season
      and request.signer == :player(action.player)
      and ledger.refusal(action) is none
      and every input in action.inputs {
        (old @endorsed).holder(input) is none or (old @endorsed).holder(input) == action
      })

  // What's signed is recorded, and no earlier endorsement is forgotten.
  claim if result is some(endorsement) {
    endorsement.statement.value == action and @endorsements == old @endorsements + [action]
  } else {
    identical(self, old self)
  }

  claim every other: Action {
    @endorsed.has(other) == ((old @endorsed).has(other) or (result is not none and other == action))
  }

  wanted = request.statement.value
  if not @is_open() or wanted.season != @season { return none }
  if request.signer != :player(wanted.player) or ledger.refusal(wanted) is not none { return none }
  if not @endorsed.add(wanted) { return none }

  @requests = proof_only(@requests + [request])
  @endorsements = proof_only(@endorsements + [wanted])
  @key.sign(wanted)
}

// Moves to a later round, which closes the season if it was open.
pub fn Pledges.enter_round(edit self, round: Size) -> Signed<Report> {
  require round > @round

  claim @round == round and identical(@endorsed, old @endorsed)
  claim identical(@reports, old @reports + [result.statement.value])

  report = Report { season: @season, round, endorsed: @endorsed, last_vote: @last_vote }
  @round = round
  @reports = proof_only(@reports + [report])
  @key.sign(report)
}

// Proposes the reports for the current round, if they make a quorum. A proposal binds nobody, so
// it isn't recorded.
pub fn Pledges.propose(self, reports: Roll<Report>) -> Signed<Proposal>? {
  proposal = Proposal { season: @season, round: @round, reports }
  if proposal.has_quorum(@committee) { @key.sign(proposal) } else { none }
}

// Votes on the first sound proposal for the current round.
pub fn Pledges.vote(edit self, proposal: Proposal) -> Signed<Vote>? {
  // An earlier season's proposal would drop this season's final actions, so it gets no vote.
  claim (result is not none)
    == (not @is_open()
      and proposal.season == @season
      and proposal.round == @round
      and proposal.has_quorum(@committee)
      and every ballot in old @ballots {
        ballot.vote.season != @season or ballot.vote.round != @round
      })

  claim if result is some(signed) {
    identical(@ballots, old @ballots + [Ballot { vote: signed.statement.value, proposal }])
  } else {
    identical(self, old self)
  }

  if proposal.season != @season or proposal.round != @round { return none }
  if @is_open() or @last_vote?.round == @round or not proposal.has_quorum(@committee) {
    return none
  }

  vote = Vote { season: @season, round: @round, checkpoint: proposal.checkpoint(@committee) }
  @last_vote = vote
  @ballots = proof_only(@ballots + [Ballot { vote, proposal }])
  @key.sign(vote)
}

// Lets the season's endorsements lapse, and that's what frees a frozen piece.
pub fn Pledges.open_next_season(edit self, decision: Certificate<Vote>) {
  proved require decision.statement.season == @season and decision.is_valid(@committee)

  claim @season == old @season + 1 and @is_open()
  claim every version: Version { @endorsed.holder(version) is none }

  @decisions = proof_only(@decisions + [decision])
  @season = decision.statement.season + 1
  @endorsed = ActionSet.new()
  @round = 0
  @last_vote = none
}
