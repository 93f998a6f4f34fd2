// An honest validator. `Pledges` says what it may sign, and this module says when it does.
import ./actions { Action, Version }
import ./checkpoints { Proposal, Report, Vote, leader }
import ./committee { Committee }
import ./messages { Message, Outbox, Tick, resend_interval }
import ./pledges { Pledges }
import ./replica { Replica }
import ./signatures { Certificate, Node, Roll, Signed, SigningKey }

// How long a season stays open, on each validator's own clock.
pub const season_length = 200

// How long a leader waits for more than a quorum of reports. With more, a checkpoint can rule out
// more of the actions that fell short, and free their pieces.
const leader_patience = 15

// Round n times out after n times this, so that rounds end up long enough for any network.
const round_timeout = 50

// What a validator keeps during one round of agreement.
type Round {
  statements: List<Message> = [],  // its own report, proposal and vote, which it repeats
  has_proposed: Bool = false,
  // When a quorum had reached this round. Timing from there keeps a validator from running ahead.
  quorum_since: Tick? = none,
}

pub type Validator {
  pub readonly replica: Replica,
  pub readonly pledges: Pledges,
  opened_at: Tick = 0,
  reports: Roll<Report> = Roll.new(),  // each validator's latest in this season
  votes: Roll<Vote> = Roll.new(),      // likewise
  round: Round = Round {},
}
  // A season's endorsements lapse just when its checkpoint has been applied.
  claim @pledges.season == @replica.season() and identical(@pledges.committee, @replica.committee)
  claim identical(@pledges.decisions, @replica.decisions)
  // What it repeats is on record too.
  claim every statement in @round.statements { is_on_record(@pledges, statement) }
  // It never starts its pledges or its replica afresh.
  claim every method {
    @pledges.continues(old @pledges) and @replica.continues(old @replica)
  }

// An endorsement, a report or a vote has to be in the validator's own name, and among its pledges.
pub spec fn is_on_record(pledges: Pledges, message: Message) -> Bool {
  match message {
    :endorsement(signed) =>
      signed.signer == pledges.signer() and pledges.endorsements.has(signed.statement.value)
    :report(signed) => signed.signer == pledges.signer()
      and any report in pledges.reports { identical(report, signed.statement.value) }
    :vote(signed) => signed.signer == pledges.signer()
      and any ballot in pledges.ballots { ballot.vote == signed.statement.value }
    :request(_) | :final(_) | :proposal(_) | :decision(_) | :want_origin(_) | :want_decision(_) =>
      true
  }
}

// True if all that's in the outbox is on record.
pub spec fn Validator.stands_by(self, outbox: Outbox) -> Bool {
  every envelope in outbox.envelopes { is_on_record(@pledges, envelope.message) }
}

// True if a player asks in time for a legal move with their own pieces, and no rival came first.
spec fn Validator.should_accept(self, request: Signed<Action>) -> Bool {
  action = request.statement.value
  @pledges.is_open()
    and action.season == @pledges.season
    and request.signer == :player(action.player)
    and @replica.ledger.refusal(action) is none
    and every input in action.inputs {
      @pledges.endorsed.holder(input) is none or @pledges.endorsed.holder(input) == action
    }
}

pub fn Validator.new(key: SigningKey, committee: Committee, player_count: Size) -> Validator {
  Validator { replica: Replica.new(committee, player_count), pledges: Pledges.new(key, committee) }
}

fn Validator.committee(self) -> read Committee { @replica.committee }

pub fn Validator.receive(edit self, from: Node, message: Message, now: Tick, edit outbox: Outbox) {
  // It sends no endorsement, report or vote but through its pledges.
  claim if (old self).stands_by(old outbox) { @stands_by(outbox) }

  // A step toward agreement leads to at most one broadcast, and anything else to one answer.
  claim outbox.size() - (old outbox).size()
    <= if message is :report(_) | :proposal(_) | :vote(_) | :decision(_) {
      @replica.committee.members.size
    } else {
      1
    }

  // A request that it should accept is endorsed at once.
  claim if message is :request(request) and (old self).should_accept(request) {
    outbox.envelopes.last() is some(reply)
      and reply.to == from
      and reply.message is :endorsement(endorsement)
      and endorsement.statement.value == request.statement.value
  }

  // A valid certificate for this season is never ignored.
  claim if message is :final(certificate) and (old @replica).accepts(certificate) {
    @replica.knows(certificate.statement.value)
  }

  // The season's decision opens the next one, in which no piece is frozen.
  claim if message is :decision(decision)
      and decision.statement.season == old @pledges.season
      and decision.is_valid(@pledges.committee) {
    @pledges.season == old @pledges.season + 1
      and @pledges.is_open()
      and every version: Version { @pledges.endorsed.holder(version) is none }
  }

  match message {
    :request(request) => @on_request(from, request, edit outbox)
    :report(report) => @on_report(report, edit outbox)
    :proposal(proposal) => @on_proposal(proposal, edit outbox)
    :vote(vote) => @on_vote(vote, now, edit outbox)
    :decision(decision) => @on_decision(decision, now, edit outbox)
    :endorsement(_) => {}
    :final(_) | :want_origin(_) | :want_decision(_) => @replica.receive(from, message, edit outbox)
  }
}

pub fn Validator.tick(edit self, now: Tick, edit outbox: Outbox) {
  claim if (old self).stands_by(old outbox) { @stands_by(outbox) }

  @replica.tick(now, edit outbox)
  if @pledges.is_open() {
    if now >= @opened_at + season_length { @enter_round(1, edit outbox) }
    return
  }

  if now % resend_interval == 0 {
    for statement in @round.statements { outbox.broadcast(@committee(), statement) }
  }

  if @round.quorum_since is none and @count_at_round(@pledges.round) >= @committee().quorum() {
    @round.quorum_since = now
  }

  waited = now - (@round.quorum_since else return)
  if waited >= round_timeout * @pledges.round {
    @enter_round(@pledges.round + 1, edit outbox)
  } else if waited >= leader_patience
      or @count_at_round(@pledges.round) == @committee().members.size {
    @propose_if_leader(edit outbox)
  }
}

fn Validator.on_request(edit self, from: Node, request: Signed<Action>, edit outbox: Outbox) {
  if @pledges.endorse(request, @replica.ledger) is some(endorsement) {
    outbox.send(from, :endorsement(endorsement))
  } else if @replica.ledger.refusal(request.statement.value) is some(:unknown(input)) {
    // An honest player has the certificate that's missing here, and will ask again.
    outbox.send(from, :want_origin(input))
  }
}

fn Validator.on_report(edit self, report: Signed<Report>, edit outbox: Outbox) {
  :validator(sender) = report.signer else return
  if report.statement.season != @pledges.season { return }
  if @reports.get(sender) is some(known) and known.round >= report.statement.round { return }
  @reports.put(report)

  // Follow the others once there are too many for them all to be liars.
  max_liars = @committee().max_liars()
  if @count_at_round(@pledges.round + 1) <= max_liars { return }

  // Join the latest round that an honest validator must have reached.
  rounds = @committee().members.filter_map(member => @reports.get(member)?.round)
  @enter_round(rounds.sorted().reversed()[max_liars], edit outbox)
}

// How many validators have reported this round or a later one.
fn Validator.count_at_round(self, round: Size) -> Size {
  @committee().members
    .count(member => @reports.get(member) is some(report) and report.round >= round)
}

// A script has no clock, so it calls this and `propose_if_leader` itself.
pub fn Validator.enter_round(edit self, round: Size, edit outbox: Outbox) {
  require round > @pledges.round

  claim if (old self).stands_by(old outbox) { @stands_by(outbox) }

  @round = Round {}
  @announce(:report(@pledges.enter_round(round)), edit outbox)
}

pub fn Validator.propose_if_leader(edit self, edit outbox: Outbox) {
  claim if (old self).stands_by(old outbox) { @stands_by(outbox) }

  if @round.has_proposed or @pledges.signer() != @current_leader() { return }

  proposal = @pledges.propose(@reports) else return
  @round.has_proposed = true
  @announce(:proposal(proposal), edit outbox)
}

fn Validator.current_leader(self) -> Node {
  :validator(leader(@committee(), @pledges.season, @pledges.round))
}

fn Validator.on_proposal(edit self, proposal: Signed<Proposal>, edit outbox: Outbox) {
  if proposal.signer != @current_leader() { return }
  if @pledges.vote(proposal.statement.value) is some(vote) { @announce(:vote(vote), edit outbox) }
}

fn Validator.on_vote(edit self, vote: Signed<Vote>, now: Tick, edit outbox: Outbox) {
  :validator(sender) = vote.signer else return
  if vote.statement.season != @pledges.season { return }
  if @votes.get(sender) is some(known) and known.round >= vote.statement.round { return }
  @votes.put(vote)

  // Comparing the votes' checkpoints is slow, so wait until there could be a quorum.
  if @votes.size() < @committee().quorum() { return }
  if @votes.certify(@committee(), vote.statement.value) is some(decision) {
    @on_decision(decision, now, edit outbox)
  }
}

fn Validator.announce(edit self, take statement: Message, edit outbox: Outbox) {
  proved require is_on_record(@pledges, statement)

  outbox.broadcast(@committee(), statement)
  @round.statements.push(statement)
}

// If this ends the season, applies its checkpoint and opens the next one.
fn Validator.on_decision(edit self, decision: Certificate<Vote>, now: Tick, edit outbox: Outbox) {
  @replica.add_decision(decision)
  if @replica.season() == @pledges.season { return }

  @pledges.open_next_season(decision)
  outbox.broadcast(@committee(), :decision(decision))
  @opened_at = now
  @reports = Roll.new()
  @votes = Roll.new()
  @round = Round {}
}
