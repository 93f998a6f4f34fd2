// Proofs about a whole committee, one season at a time. Nothing here runs.
//
// They're about any moment, in any order of events, since they rely only on what `Pledges` keeps
// true. A liar has no `Pledges`, and is taken to have signed everything.
import ./actions { Action, conflict }
import ./checkpoints { Checkpoint, Vote }
import ./committee {
  Committee, ValidatorId, quorum_is_never_vetoed, quorum_outnumbers_two_minorities, quorums_overlap,
}
import ./pledges { Ballot, Pledges }
import ./signatures { Certificate }

// All that the honest validators have signed so far, in any season.
pub data World { committee: Committee, honest: Map<ValidatorId, Pledges> }

spec fn World.lies(self, member: ValidatorId) -> Bool { not @honest.has(member) }

// What the proofs assume: there are few enough liars, everyone has the same committee, and nobody
// can forge an honest validator's report or vote. A liar may replay one from any season.
pub spec fn World.meets_assumptions(self) -> Bool {
  @committee.members.count(member => @lies(member)) <= @committee.max_liars()
    and every _, pledges in @honest {
      identical(pledges.committee, @committee)
        and (every ballot in pledges.ballots { @has_real_reports(ballot) })
        and every decision in pledges.decisions { @has_real_votes(decision) }
    }
}

pub spec fn World.has_real_votes(self, certificate: Certificate<Vote>) -> Bool {
  every signer in certificate.signers { @votes_for(signer, certificate.statement.value) }
}

pub spec fn World.has_real_endorsements(self, certificate: Certificate<Action>) -> Bool {
  every signer in certificate.signers { @endorses(signer, certificate.statement.value) }
}

spec fn World.has_real_reports(self, ballot: Ballot) -> Bool {
  every member, pledges in @honest {
    if ballot.proposal.reports.get(member) is some(report) {
      any signed in pledges.reports { identical(signed, report) }
    }
  }
}

spec fn World.endorses(self, member: ValidatorId, action: Action) -> Bool {
  if @honest.get(member) is some(pledges) { pledges.endorsements.has(action) } else { true }
}

spec fn World.votes_for(self, member: ValidatorId, vote: Vote) -> Bool {
  if @honest.get(member) is some(pledges) {
    any ballot in pledges.ballots { ballot.vote == vote }
  } else {
    true
  }
}

// A quorum has endorsed the action, whether or not anyone has seen all of the endorsements.
pub spec fn World.is_final(self, action: Action) -> Bool {
  @committee.members.count(member => @endorses(member, action)) >= @committee.quorum()
}

// A quorum has cast this vote.
pub spec fn World.is_decided(self, vote: Vote) -> Bool {
  @committee.members.count(member => @votes_for(member, vote)) >= @committee.quorum()
}

pub spec fn World.is_sound(self, season: Size, checkpoint: Checkpoint) -> Bool {
  // It keeps every final action of the season.
  (every action: Action {
    if action.season == season and @is_final(action) { checkpoint.kept.has(action) }
  })
    // It consumes no version twice.
    and (every a in checkpoint.kept {
      every b in checkpoint.kept { not conflict(a, b) }
    })
    // It keeps nothing from another season, and nothing that only liars endorsed.
    and every action in checkpoint.kept {
      action.season == season and any _, pledges in @honest { pledges.endorsements.has(action) }
    }
}

// Nodes act on certificates. If its signatures are real, a valid one shows that an action is final.
pub proof fn certified_action_is_final(world: World, certificate: Certificate<Action>) {
  require certificate.is_valid(world.committee)
  require world.has_real_endorsements(certificate)

  claim world.is_final(certificate.statement.value)
}

pub proof fn certified_vote_is_decided(world: World, certificate: Certificate<Vote>) {
  require certificate.is_valid(world.committee)
  require world.has_real_votes(certificate)

  claim world.is_decided(certificate.statement.value)
}

// Two final actions in a season never consume the same version of a piece.
pub proof fn final_actions_never_conflict(world: World, a: Action, b: Action) {
  require world.meets_assumptions(), world.is_final(a), world.is_final(b), a.season == b.season

  claim not conflict(a, b)

  quorums_overlap(
    world.committee,
    member => world.endorses(member, a),
    member => world.endorses(member, b),
    member => world.lies(member),
  )
}

// A decided checkpoint keeps every final action, even one whose quorum is completed later.
pub proof fn decided_checkpoint_is_sound(world: World, decision: Vote) {
  require world.meets_assumptions(), world.is_decided(decision)

  claim world.is_sound(decision.season, decision.checkpoint)

  // The quorum has an honest voter, and every honest vote is sound.
  quorums_overlap(
    world.committee,
    member => world.votes_for(member, decision),
    member => world.votes_for(member, decision),
    member => world.lies(member),
  )
  votes_are_sound_before(world, decision.season, decision.round + 1)
}

// A season has only one checkpoint, even if several rounds reach a quorum.
pub proof fn decisions_agree(world: World, first: Vote, second: Vote) {
  require world.meets_assumptions(), world.is_decided(first), world.is_decided(second)
  require first.season == second.season

  claim first.checkpoint == second.checkpoint

  quorums_overlap(
    world.committee,
    member => world.votes_for(member, first),
    member => world.votes_for(member, second),
    member => world.lies(member),
  )
  votes_repeat_before(world, first, second.round + 1)
  votes_repeat_before(world, second, first.round + 1)
}

// What's known of any ballot that an honest validator has cast.
spec fn World.is_proper(self, ballot: Ballot) -> Bool {
  @has_real_reports(ballot) and ballot.is_justified(@committee)
}

spec fn World.is_sound_before(self, season: Size, round: Int) -> Bool {
  every _, pledges in @honest {
    every ballot in pledges.ballots {
      if ballot.vote.season == season and ballot.vote.round < round {
        @is_sound(season, ballot.vote.checkpoint)
      }
    }
  }
}

proof fn votes_are_sound_before(world: World, season: Size, round: Int) {
  require world.meets_assumptions()
  decreases round

  claim world.is_sound_before(season, round)

  if round > 0 {
    votes_are_sound_before(world, season, round - 1)
    prove every _, pledges in world.honest {
      every ballot in pledges.ballots {
        if ballot.vote.season == season and ballot.vote.round == round - 1 {
          world.is_sound(season, ballot.vote.checkpoint)
        }
      }
    } by {
      vote_is_sound(world, ballot)
    }
  }
}

proof fn vote_is_sound(world: World, ballot: Ballot) {
  require world.meets_assumptions(), world.is_proper(ballot)
  require world.is_sound_before(ballot.vote.season, ballot.vote.round)

  claim world.is_sound(ballot.vote.season, ballot.vote.checkpoint)

  proposal = ballot.proposal
  checkpoint = ballot.vote.checkpoint
  if proposal.may_be_decided(world.committee, checkpoint) {
    // An honest validator voted for it in an earlier round.
    quorum_outnumbers_two_minorities(
      world.committee,
      member => proposal.report_from(member) is not none,
      member => proposal.denies_vote(member, checkpoint),
      member => world.lies(member),
    )
  } else {
    prove every action: Action {
      if action.season == proposal.season and world.is_final(action) { checkpoint.kept.has(action) }
    } by {
      quorum_is_never_vetoed(
        world.committee,
        member => world.endorses(member, action),
        member => proposal.denies_action(member, action),
        member => world.lies(member),
      )
    }

    prove every a in checkpoint.kept {
      every b in checkpoint.kept { not conflict(a, b) }
    } by {
      quorum_outnumbers_two_minorities(
        world.committee,
        member => proposal.report_from(member) is not none,
        member => proposal.denies_action(member, a),
        member => proposal.denies_action(member, b),
      )
    }

    prove every action in checkpoint.kept {
      action.season == proposal.season
        and any _, pledges in world.honest { pledges.endorsements.has(action) }
    } by {
      quorum_outnumbers_two_minorities(
        world.committee,
        member => proposal.report_from(member) is not none,
        member => proposal.denies_action(member, action),
        member => world.lies(member),
      )
    }
  }
}

// In its season, every honest vote between the decision's round and `round` is for its checkpoint.
spec fn World.repeats_before(self, decision: Vote, round: Int) -> Bool {
  every _, pledges in @honest {
    every ballot in pledges.ballots {
      if ballot.vote.season == decision.season and decision.round < ballot.vote.round < round {
        ballot.vote.checkpoint == decision.checkpoint
      }
    }
  }
}

proof fn votes_repeat_before(world: World, decision: Vote, round: Int) {
  require world.meets_assumptions(), world.is_decided(decision)
  decreases round

  claim world.repeats_before(decision, round)

  if round > 0 {
    votes_repeat_before(world, decision, round - 1)
    prove every _, pledges in world.honest {
      every ballot in pledges.ballots {
        if ballot.vote.season == decision.season
            and decision.round < ballot.vote.round == round - 1 {
          ballot.vote.checkpoint == decision.checkpoint
        }
      }
    } by {
      vote_repeats(world, decision, ballot)
    }
  }
}

proof fn vote_repeats(world: World, decision: Vote, ballot: Ballot) {
  require world.meets_assumptions(), world.is_decided(decision), world.is_proper(ballot)
  require ballot.vote.season == decision.season, decision.round < ballot.vote.round
  require world.repeats_before(decision, ballot.vote.round)

  claim ballot.vote.checkpoint == decision.checkpoint

  proposal = ballot.proposal
  quorum_is_never_vetoed(
    world.committee,
    member => world.votes_for(member, decision),
    member => proposal.denies_vote(member, decision.checkpoint),
    member => world.lies(member),
  )
  prove proposal.may_be_decided(world.committee, decision.checkpoint)
  quorum_outnumbers_two_minorities(
    world.committee,
    member => proposal.report_from(member) is not none,
    member => proposal.denies_vote(member, decision.checkpoint),
    member => proposal.denies_vote(member, ballot.vote.checkpoint),
  )
}
