// Proofs about a whole committee in one season. Nothing here runs.
//
// They're about any moment, in any order of events, since they rely only on what `Pledges` keeps
// true. A liar has no `Pledges`, and is taken to have signed everything.
import ./actions { Action, conflict }
import ./checkpoints { Checkpoint, Vote }
import ./committee {
  Committee, ValidatorId, quorum_is_never_vetoed, quorum_outnumbers_two_minorities, quorums_overlap,
}
import ./pledges { Ballot, Pledges }
import ./signatures { Certificate }

pub data Season { committee: Committee, honest: Map<ValidatorId, Pledges> }

spec fn Season.lies(self, member: ValidatorId) -> Bool { not @honest.has(member) }

// What the proofs assume: there are few enough liars, everyone has the same committee, and nobody
// can forge an honest validator's report.
pub spec fn Season.meets_assumptions(self) -> Bool {
  @committee.members.count(member => @lies(member)) <= @committee.max_liars()
    and every _, pledges in @honest {
      identical(pledges.committee, @committee)
        and every ballot in pledges.ballots { @has_real_reports(ballot) }
    }
}

spec fn Season.has_real_reports(self, ballot: Ballot) -> Bool {
  every member, pledges in @honest {
    if ballot.proposal.report_from(member) is some(report) {
      any signed in pledges.reports { identical(signed, report) }
    }
  }
}

spec fn Season.endorses(self, member: ValidatorId, action: Action) -> Bool {
  if @honest.get(member) is some(pledges) { pledges.endorsed.has(action) } else { true }
}

spec fn Season.votes_for(self, member: ValidatorId, vote: Vote) -> Bool {
  if @honest.get(member) is some(pledges) {
    any ballot in pledges.ballots { ballot.vote == vote }
  } else {
    true
  }
}

// A quorum has endorsed the action, whether or not anyone has seen all of the endorsements.
pub spec fn Season.is_final(self, action: Action) -> Bool {
  @committee.members.count(member => @endorses(member, action)) >= @committee.quorum()
}

// A quorum has cast this vote.
pub spec fn Season.is_decided(self, vote: Vote) -> Bool {
  @committee.members.count(member => @votes_for(member, vote)) >= @committee.quorum()
}

pub spec fn Season.is_sound(self, checkpoint: Checkpoint) -> Bool {
  // It keeps every final action.
  (every action: Action {
    if @is_final(action) { checkpoint.kept.has(action) }
  })
    // It consumes no version twice.
    and (every a in checkpoint.kept {
      every b in checkpoint.kept { not conflict(a, b) }
    })
    // It keeps nothing that only liars endorsed.
    and every action in checkpoint.kept {
      any _, pledges in @honest { pledges.endorsed.has(action) }
    }
}

// Nodes act on certificates. If its signatures are real, a valid one shows that an action is final.
pub proof fn certified_action_is_final(season: Season, certificate: Certificate<Action>) {
  require certificate.is_valid(season.committee)
  require every signer in certificate.signers {
    season.endorses(signer, certificate.statement.value)
  }

  claim season.is_final(certificate.statement.value)
}

pub proof fn certified_vote_is_decided(season: Season, certificate: Certificate<Vote>) {
  require certificate.is_valid(season.committee)
  require every signer in certificate.signers {
    season.votes_for(signer, certificate.statement.value)
  }

  claim season.is_decided(certificate.statement.value)
}

// Two final actions never consume the same version of a piece.
pub proof fn final_actions_never_conflict(season: Season, a: Action, b: Action) {
  require season.meets_assumptions(), season.is_final(a), season.is_final(b)

  claim not conflict(a, b)

  quorums_overlap(
    season.committee,
    member => season.endorses(member, a),
    member => season.endorses(member, b),
    member => season.lies(member),
  )
}

// A decided checkpoint keeps every final action, even one whose quorum is completed later.
pub proof fn decided_checkpoint_is_sound(season: Season, decision: Vote) {
  require season.meets_assumptions(), season.is_decided(decision)

  claim season.is_sound(decision.checkpoint)

  // The quorum has an honest voter, and every honest vote is sound.
  quorums_overlap(
    season.committee,
    member => season.votes_for(member, decision),
    member => season.votes_for(member, decision),
    member => season.lies(member),
  )
  votes_are_sound_before(season, decision.round + 1)
}

// A season has only one checkpoint, even if several rounds reach a quorum.
pub proof fn decisions_agree(season: Season, first: Vote, second: Vote) {
  require season.meets_assumptions(), season.is_decided(first), season.is_decided(second)

  claim first.checkpoint == second.checkpoint

  quorums_overlap(
    season.committee,
    member => season.votes_for(member, first),
    member => season.votes_for(member, second),
    member => season.lies(member),
  )
  votes_repeat_before(season, first, second.round + 1)
  votes_repeat_before(season, second, first.round + 1)
}

// What's known of any ballot that an honest validator has cast.
spec fn Season.is_proper(self, ballot: Ballot) -> Bool {
  @has_real_reports(ballot)
    and ballot.vote.round == ballot.proposal.round
    and ballot.proposal.has_quorum(@committee)
    and ballot.proposal.leads_to(@committee, ballot.vote.checkpoint)
}

spec fn Season.is_sound_before(self, round: Int) -> Bool {
  every _, pledges in @honest {
    every ballot in pledges.ballots {
      if ballot.vote.round < round { @is_sound(ballot.vote.checkpoint) }
    }
  }
}

proof fn votes_are_sound_before(season: Season, round: Int) {
  require season.meets_assumptions()
  decreases round

  claim season.is_sound_before(round)

  if round > 0 {
    votes_are_sound_before(season, round - 1)
    prove every _, pledges in season.honest {
      every ballot in pledges.ballots {
        if ballot.vote.round == round - 1 { season.is_sound(ballot.vote.checkpoint) }
      }
    } by {
      vote_is_sound(season, ballot)
    }
  }
}

proof fn vote_is_sound(season: Season, ballot: Ballot) {
  require season.meets_assumptions(), season.is_proper(ballot)
  require season.is_sound_before(ballot.vote.round)

  claim season.is_sound(ballot.vote.checkpoint)

  proposal = ballot.proposal
  checkpoint = ballot.vote.checkpoint
  if proposal.may_be_decided(season.committee, checkpoint) {
    // An honest validator voted for it in an earlier round.
    quorum_outnumbers_two_minorities(
      season.committee,
      member => proposal.report_from(member) is not none,
      member => proposal.denies_vote(member, checkpoint),
      member => season.lies(member),
    )
  } else {
    prove every action: Action {
      if season.is_final(action) { checkpoint.kept.has(action) }
    } by {
      quorum_is_never_vetoed(
        season.committee,
        member => season.endorses(member, action),
        member => proposal.denies_action(member, action),
        member => season.lies(member),
      )
    }

    prove every a in checkpoint.kept {
      every b in checkpoint.kept { not conflict(a, b) }
    } by {
      quorum_outnumbers_two_minorities(
        season.committee,
        member => proposal.report_from(member) is not none,
        member => proposal.denies_action(member, a),
        member => proposal.denies_action(member, b),
      )
    }

    prove every action in checkpoint.kept {
      any _, pledges in season.honest { pledges.endorsed.has(action) }
    } by {
      quorum_outnumbers_two_minorities(
        season.committee,
        member => proposal.report_from(member) is not none,
        member => proposal.denies_action(member, action),
        member => season.lies(member),
      )
    }
  }
}

// Every honest vote after the decision's round, and before `round`, is for the same checkpoint.
spec fn Season.repeats_before(self, decision: Vote, round: Int) -> Bool {
  every _, pledges in @honest {
    every ballot in pledges.ballots {
      if decision.round < ballot.vote.round < round {
        ballot.vote.checkpoint == decision.checkpoint
      }
    }
  }
}

proof fn votes_repeat_before(season: Season, decision: Vote, round: Int) {
  require season.meets_assumptions(), season.is_decided(decision)
  decreases round

  claim season.repeats_before(decision, round)

  if round > 0 {
    votes_repeat_before(season, decision, round - 1)
    prove every _, pledges in season.honest {
      every ballot in pledges.ballots {
        if decision.round < ballot.vote.round == round - 1 {
          ballot.vote.checkpoint == decision.checkpoint
        }
      }
    } by {
      vote_repeats(season, decision, ballot)
    }
  }
}

proof fn vote_repeats(season: Season, decision: Vote, ballot: Ballot) {
  require season.meets_assumptions(), season.is_decided(decision), season.is_proper(ballot)
  require decision.round < ballot.vote.round, season.repeats_before(decision, ballot.vote.round)

  claim ballot.vote.checkpoint == decision.checkpoint

  proposal = ballot.proposal
  quorum_is_never_vetoed(
    season.committee,
    member => season.votes_for(member, decision),
    member => proposal.denies_vote(member, decision.checkpoint),
    member => season.lies(member),
  )
  prove proposal.may_be_decided(season.committee, decision.checkpoint)
  quorum_outnumbers_two_minorities(
    season.committee,
    member => proposal.report_from(member) is not none,
    member => proposal.denies_vote(member, decision.checkpoint),
    member => proposal.denies_vote(member, ballot.vote.checkpoint),
  )
}
