// How a season's checkpoint is worked out from the validators' reports.
//
// Agreement goes in rounds. In each, the validators sign reports, the round's leader proposes a
// quorum of those, and everyone votes for the checkpoint that follows from them. A quorum of votes
// in one round decides. A leader only chooses whose reports to use, so it can't invent an action or
// drop a final one.
import ./actions { Action, ActionSet }
import ./committee { Committee, ValidatorId }
import ./signatures { Roll }

// All of a season's actions that count. Every other endorsement lapses, which frees its pieces.
pub data Checkpoint { kept: List<Action> }

pub data Vote { season: Size, round: Size, checkpoint: Checkpoint }

// What a validator says as it enters a round. Rounds are numbered from 1.
pub data Report { season: Size, round: Size, endorsed: ActionSet, last_vote: Vote? }

pub data Proposal { season: Size, round: Size, reports: Roll<Report> }

// Validators take turns, so a liar can only waste its own rounds.
pub fn leader(committee: Committee, season: Size, round: Size) -> ValidatorId {
  (season + round) % committee.members.size
}

// A report from another season or round doesn't count.
pub fn Proposal.report_from(self, member: ValidatorId) -> read Report? {
  report = try @reports.get(member)
  if report.season == @season and report.round == @round { report } else { none }
}

pub fn Proposal.has_quorum(self, committee: Committee) -> Bool {
  committee.members.count(member => @report_from(member) is not none) >= committee.quorum()
}

pub fn Proposal.denies_action(self, member: ValidatorId, action: Action) -> Bool {
  @report_from(member) is some(report) and not report.endorsed.has(action)
}

pub fn Proposal.denies_vote(self, member: ValidatorId, checkpoint: Checkpoint) -> Bool {
  @report_from(member) is some(report)
    and not (report.last_vote is some(vote) and vote.checkpoint == checkpoint)
}

// True unless the reports show that the action has no quorum.
pub fn Proposal.may_be_final(self, committee: Committee, action: Action) -> Bool {
  committee.members.count(member => @denies_action(member, action)) < committee.veto()
}

// True unless the reports show that no earlier round decided on the checkpoint.
pub fn Proposal.may_be_decided(self, committee: Committee, checkpoint: Checkpoint) -> Bool {
  committee.members.count(member => @denies_vote(member, checkpoint)) < committee.veto()
}

// The rule for a vote: repeat a checkpoint that may have been decided, and if there's none, keep
// exactly the actions that may be final.
pub spec fn Proposal.leads_to(self, committee: Committee, checkpoint: Checkpoint) -> Bool {
  if any earlier: Checkpoint { @may_be_decided(committee, earlier) } {
    @may_be_decided(committee, checkpoint)
  } else {
    every action: Action {
      checkpoint.kept.has(action) == @may_be_final(committee, action)
    }
  }
}

pub fn Proposal.checkpoint(self, committee: Committee) -> Checkpoint {
  require @has_quorum(committee)

  claim @leads_to(committee, result)

  @earlier_checkpoint(committee) else Checkpoint { kept: @possibly_final(committee) }
}

fn Proposal.earlier_checkpoint(self, committee: Committee) -> Checkpoint? {
  require @has_quorum(committee)

  claim if result is some(found) { @may_be_decided(committee, found) }
  claim if result is none {
    every earlier: Checkpoint { not @may_be_decided(committee, earlier) }
  }

  for member in committee.members {
    report = @report_from(member) else continue
    vote = report.last_vote else continue
    if @may_be_decided(committee, vote.checkpoint) { return vote.checkpoint }
  }

  none
}

fn Proposal.possibly_final(self, committee: Committee) -> List<Action> {
  require @has_quorum(committee)

  claim every action: Action { result.has(action) == @may_be_final(committee, action) }

  var reported = Set<Action>()
  for at, member in committee.members {
    invariant every action: Action {
      every earlier in committee.members[..at] {
        if @report_from(earlier) is some(report) and report.endorsed.has(action) {
          reported.has(action)
        }
      }
    }

    if @report_from(member) is some(report) { reported.extend(report.endorsed.list()) }
  }

  reported.keys().filter(action => @may_be_final(committee, action))
}
