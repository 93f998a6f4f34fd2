// One node's copy of the ledger, which follows certificates and checkpoints. Validators and players
// each keep one.
import ./actions { Action, Version }
import ./checkpoints { Checkpoint, Vote }
import ./committee { Committee }
import ./ledger { Ledger, outputs }
import ./messages { Message, Outbox, Tick, resend_interval }
import ./signatures { Certificate, Node }

pub type Replica {
  pub readonly committee: Committee,
  pub readonly ledger: Ledger,
  pub readonly decisions: List<Certificate<Vote>> = [],  // one for each season that has ended
  // This season's certificates, by the versions that they make, for nodes that missed them.
  origins: Map<Version, Certificate<Action>> = Map(),
  // Certificates that arrived before the ones that make their inputs.
  waiting: List<Certificate<Action>> = [],
  // Every action's certificate that it has accepted, in any season.
  pub readonly accepted: ProofOnly<List<Certificate<Action>>> = proof_only([]),
}
  // Seasons end in order, each by a quorum's votes, and all that their checkpoints keep is applied.
  claim every at, decision in @decisions {
    decision.statement.season == at + 1
      and decision.is_valid(@committee)
      and every action in decision.statement.checkpoint.kept { @ledger.applied.has(action) }
  }
  // Nothing is applied without a valid certificate, or a checkpoint that keeps it.
  claim every certificate in @accepted { certificate.is_valid(@committee) }
  claim every certificate in @waiting { has_certificate(@accepted, certificate.statement.value) }
  claim every action: Action {
    if @ledger.applied.has(action) {
      has_certificate(@accepted, action) or is_kept(@decisions, action)
    }
  }
  // An action only waits while an input is unknown.
  claim every certificate in @waiting { not is_ready(@ledger, certificate.statement.value) }
  // Nothing is ever undone.
  claim every method { @continues(old self) }

pub spec fn has_certificate(certificates: [Certificate<Action>], action: Action) -> Bool {
  any certificate in certificates { certificate.statement.value == action }
}

pub spec fn is_kept(decisions: [Certificate<Vote>], action: Action) -> Bool {
  any decision in decisions { decision.statement.checkpoint.kept.has(action) }
}

// True if this has every decision and action that the earlier replica had.
pub spec fn Replica.continues(self, earlier: Replica) -> Bool {
  identical(@committee, earlier.committee)
    and earlier.decisions.size <= @decisions.size
    and identical(@decisions[..earlier.decisions.size], earlier.decisions)
    and every action: Action {
      if earlier.ledger.applied.has(action) { @ledger.applied.has(action) }
    }
}

pub spec fn Replica.accepts(self, certificate: Certificate<Action>) -> Bool {
  certificate.statement.season == @season() and certificate.is_valid(@committee)
}

// True if the action is applied, or will be when its inputs are known.
pub spec fn Replica.knows(self, action: Action) -> Bool {
  @ledger.applied.has(action) or has_certificate(@waiting, action)
}

pub fn Replica.new(take committee: Committee, player_count: Size) -> Replica {
  Replica { committee, ledger: Ledger.new(player_count) }
}

// Seasons are numbered from 1.
pub fn Replica.season(self) -> Size { @decisions.size + 1 }

// Handles the messages that every node treats alike, and ignores the rest.
pub fn Replica.receive(edit self, from: Node, message: Message, edit outbox: Outbox) {
  claim if message is :final(certificate) and (old self).accepts(certificate) {
    @knows(certificate.statement.value)
  }

  // An answer is a message too, so with more than one, two nodes could flood the network.
  claim outbox.size() <= (old outbox).size() + 1

  match message {
    :final(certificate) => {
      @add_final(certificate)
      @ask_for_missing_input(from, certificate.statement.value, edit outbox)
    }
    :decision(certificate) => @add_decision(certificate)
    :want_origin(version) => if @origins.get(version) is some(certificate) {
      outbox.send(from, :final(certificate))
    }
    :want_decision(season) => if @decisions.get(season - 1) is some(decision) {
      outbox.send(from, :decision(decision))
    }
    :request(_) | :endorsement(_) | :report(_) | :proposal(_) | :vote(_) => {}
  }
}

// Asks each validator in turn for whatever this node may have missed.
pub fn Replica.tick(self, now: Tick, edit outbox: Outbox) {
  claim only_asks(old outbox, outbox)

  if now % resend_interval != 0 { return }

  peer: Node = :validator(now / resend_interval % @committee.members.size)
  outbox.send(peer, :want_decision(@season()))
  for certificate in @waiting {
    @ask_for_missing_input(peer, certificate.statement.value, edit outbox)
  }
}

// True if all that's been added to the outbox is questions.
pub spec fn only_asks(before: Outbox, after: Outbox) -> Bool {
  every at, envelope in after.envelopes {
    envelope.message is :want_origin(_) | :want_decision(_)
      or (at < before.size() and identical(envelope, before.envelopes[at]))
  }
}

// Asks for the certificate that this action is waiting on, unless that's here and waiting too.
fn Replica.ask_for_missing_input(self, peer: Node, action: Action, edit outbox: Outbox) {
  if action.season == @season()
      and @ledger.refusal(action) is some(:unknown(input))
      and not @origins.has(input) {
    outbox.send(peer, :want_origin(input))
  }
}

// Applies a final action as soon as its inputs are known. One from another season is ignored, since
// that season's checkpoint has it.
pub fn Replica.add_final(edit self, certificate: Certificate<Action>) {
  spec counts = (old self).accepts(certificate)

  // A certificate that counts adds its own action and no other, and loses none that was waiting.
  claim every other: Action {
    @knows(other) == ((old self).knows(other) or (counts and other == certificate.statement.value))
  }

  claim if not counts { identical(self, old self) }
  claim identical(@decisions, old @decisions)

  action = certificate.statement.value
  if action.season != @season() or not certificate.is_valid(@committee) { return }
  if @ledger.applied.has(action) or @waiting.any(other => other.statement.value == action) {
    return
  }

  @accepted = proof_only(@accepted + [certificate])
  for output in outputs(action) { @origins[output] = certificate }
  @waiting.push(certificate)
  while @waiting.find_where(other => is_ready(@ledger, other.statement.value)) is some(at) {
    ready = @waiting.remove(at)
    apply_final(edit @ledger, ready.statement.value)
  }
}

// Ends the season, if this is its decision.
pub fn Replica.add_decision(edit self, certificate: Certificate<Vote>) {
  // A season only ends by a quorum's votes, and then all that its checkpoint keeps is applied.
  claim (@season() != (old self).season())
    == (certificate.statement.season == (old self).season() and certificate.is_valid(@committee))
  claim if @season() != (old self).season() {
    every action in certificate.statement.checkpoint.kept { @ledger.applied.has(action) }
  }

  if certificate.statement.season != @season() or not certificate.is_valid(@committee) { return }

  apply_checkpoint(edit @ledger, certificate.statement.checkpoint)
  @decisions.push(certificate)
  @origins.clear()
  @waiting.clear()
}

// A checkpoint lists its actions in no useful order, so each pass applies those that are ready.
pub fn apply_checkpoint(edit ledger: Ledger, checkpoint: Checkpoint) {
  claim every action in checkpoint.kept { ledger.applied.has(action) }
  claim every action: Action {
    ledger.applied.has(action) == ((old ledger).applied.has(action) or checkpoint.kept.has(action))
  }

  while not checkpoint.kept.all(action => ledger.applied.has(action)) {
    invariant is_partway(old ledger, ledger, checkpoint)

    var made_progress = false
    for action in checkpoint.kept {
      if not ledger.applied.has(action) and is_ready(ledger, action) {
        apply_final(edit ledger, action)
        made_progress = true
      }
    }

    if not made_progress {
      panic("a checkpoint keeps the actions that made its actions' inputs")
    }
  }
}

// Nothing has been undone since the start, and all that's been added is the checkpoint's.
spec fn is_partway(start: Ledger, now: Ledger, checkpoint: Checkpoint) -> Bool {
  every action: Action {
    if start.applied.has(action) {
      now.applied.has(action)
    } else {
      checkpoint.kept.has(action) or not now.applied.has(action)
    }
  }
}

fn is_ready(ledger: Ledger, action: Action) -> Bool {
  ledger.refusal(action) is not some(:unknown(_))
}

fn apply_final(edit ledger: Ledger, action: Action) {
  claim every other: Action {
    ledger.applied.has(other) == ((old ledger).applied.has(other) or other == action)
  }

  ledger.apply(action) catch _ {
    panic("with few enough liars, a final action is legal and has no rival")
  }
}
