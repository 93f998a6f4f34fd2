// The lying validator. It runs an honest one to keep up with the others, and tampers with what that
// sends. It has only its own key, so it can lie in its own name but in nobody else's.
import random
import ./actions { Action, ActionSet }
import ./checkpoints { Checkpoint, Proposal, Report, Vote }
import ./committee { Committee }
import ./messages { Envelope, Message, Outbox }
import ./signatures { Node, Roll, Signed, SigningKey }

pub table Lie | description: Str {
  two_faced   | "endorses everything, and tells each validator a different story"
  denier      | "endorses everything, and then denies it"
  silent      | "never says anything"
}

pub type Liar {
  key: SigningKey,
  lie: Lie,
  committee: Committee,
  rng: random.Rng,
  // What it has seen this season, as material for its lies.
  season: Size = 1,
  requests: Set<Action> = Set(),
  reports: List<Signed<Report>> = [],
}

pub fn Liar.new(
  key: SigningKey,
  lie: Lie,
  take committee: Committee,
  take rng: random.Rng,
) -> Liar {
  Liar { key, lie, committee, rng }
}

// Call this with each message that arrives, and the season that its honest self is in.
pub fn Liar.overhear(edit self, envelope: Envelope, season: Size, edit outbox: Outbox) {
  if season != @season {
    @season = season
    @requests.clear()
    @reports.clear()
  }

  match envelope.message {
    :request(request) => {
      @requests.add(request.statement.value)
      outbox.send(envelope.from, :endorsement(@key.sign(request.statement.value)))
    }
    :report(report) => if not @reports.any(known => is_repeat(known, report)) {
      @reports.push(report)
    }
    else => {}
  }
}

fn is_repeat(a: Signed<Report>, b: Signed<Report>) -> Bool {
  a.signer == b.signer
    and a.statement.season == b.statement.season
    and a.statement.round == b.statement.round
}

// Returns what it really sends in place of its honest self's messages.
pub fn Liar.tamper(edit self, honest: Outbox) -> Outbox {
  var outbox = Outbox.new(@key.owner)
  if @lie is :silent { return outbox }

  for envelope in honest.envelopes {
    outbox.send(
      envelope.to,
      if @lie is :denier { @deny(envelope.message) } else { @distort(envelope.message) },
    )
  }

  outbox
}

// Does all that it can to get a final action dropped.
fn Liar.deny(edit self, message: Message) -> Message {
  match message {
    :report(report) => {
      :report(@key.sign(Report {
        ..report.statement.value,
        endorsed: ActionSet.new(),
        last_vote: none,
      }))
    }
    :proposal(proposal) => @propose_with(proposal.statement.value, @committee.quorum())
    else => message
  }
}

// Each call gives a new story, so no two validators hear the same one.
fn Liar.distort(edit self, message: Message) -> Message {
  match message {
    :report(report) => {
      round = report.statement.round + if @rng.chance(0.1) { 1000 } else { 0 }
      last_vote = @invent_vote(report.statement.round - 1)
      endorsed = @invent_actions()
      :report(@key.sign(Report { season: @season, round, endorsed, last_vote }))
    }
    :proposal(proposal) => {
      report_count = @rng.between(@committee.quorum() - 1, @committee.members.size)
      @propose_with(proposal.statement.value, report_count)
    }
    :vote(vote) if @rng.chance(0.5) => {
      invented = @invent_vote(vote.statement.round)
      :vote(@key.sign(invented))
    }
    else => message
  }
}

// Proposes a random choice of the round's reports, in place of all of them.
fn Liar.propose_with(edit self, proposal: Proposal, report_count: Size) -> Message {
  current = @reports.filter(report => {
    report.statement.season == proposal.season and report.statement.round == proposal.round
  })

  var reports = Roll.new<Report>()
  for report in @rng.sample(current, report_count) { reports.put(report) }
  :proposal(@key.sign(Proposal { ..proposal, reports }))
}

fn Liar.invent_vote(edit self, round: Size) -> Vote {
  Vote { season: @season, round, checkpoint: Checkpoint { kept: @invent_actions().list() } }
}

// Returns about half of the requests that it has seen, including thefts and replays.
fn Liar.invent_actions(edit self) -> ActionSet {
  var actions = ActionSet.new()
  for action in @rng.sample(@requests.keys(), @requests.size / 2) { _ = actions.add(action) }
  actions
}

// The liar of a script. It leaves nothing to chance: it endorses whatever it's shown, reports no
// endorsements, and is otherwise honest.
pub type ScriptedLiar { key: SigningKey, pub readonly endorsed: Set<Action> = Set() }

pub fn ScriptedLiar.new(key: SigningKey) -> ScriptedLiar { ScriptedLiar { key } }

pub fn ScriptedLiar.overhear(edit self, from: Node, message: Message, edit outbox: Outbox) {
  :request(request) = message else return
  @endorsed.add(request.statement.value)
  outbox.send(from, :endorsement(@key.sign(request.statement.value)))
}

// Returns what it really sends in place of its honest self's message.
pub fn ScriptedLiar.tamper(self, message: Message) -> Message {
  :report(report) = message else return message
  :report(@key.sign(Report { ..report.statement.value, endorsed: ActionSet.new() }))
}
