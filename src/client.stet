// A player's side of the protocol: ask for endorsements, and publish the certificate.
import ./actions { Action, PlayerId, Version }
import ./committee { Committee, ValidatorId }
import ./messages { Message, Outbox, Tick, resend_interval }
import ./replica { Replica }
import ./signatures { Certificate, Node, Roll, Signed, SigningKey }

// A request that has no certificate yet.
type Attempt { request: Signed<Action>, endorsements: Roll<Action>, sent_at: Tick }

pub type Client {
  pub readonly player: PlayerId,
  key: SigningKey,
  pub readonly replica: Replica,
  attempts: List<Attempt> = [],
}

pub fn Client.new(key: SigningKey, take committee: Committee, player_count: Size) -> Client {
  :player(player) = key.owner else panic("a client has a player's key")
  Client { player, key, replica: Replica.new(committee, player_count) }
}

// Returns the player's pieces that no request is waiting on. Using only these never freezes one.
pub fn Client.idle_pieces(self) -> List<Version> {
  @replica.ledger.owned_by(@player).filter(version => {
    not @attempts.any(attempt => attempt.request.statement.inputs.has(version))
  })
}

// Sends the request to these validators now, and to all of them later until it's final or the
// season ends.
pub fn Client.submit(
  edit self,
  take action: Action,
  first_to: [ValidatorId],
  now: Tick,
  edit outbox: Outbox,
) {
  request = @key.sign(action)
  for member in first_to { outbox.send(:validator(member), :request(request)) }
  @attempts.push(Attempt { request, endorsements: Roll.new(), sent_at: now })
}

// Asks every validator once, and ignores the answers. Only a cheater has a use for this.
pub fn Client.request_once(self, take action: Action, edit outbox: Outbox) {
  outbox.broadcast(@replica.committee, :request(@key.sign(action)))
}

// A script's players keep no ledger, so they only need this much of a client.
pub fn signed_request(key: SigningKey, take action: Action) -> Message {
  require key.owner == :player(action.player)

  :request(key.sign(action))
}

pub fn Client.receive(edit self, from: Node, message: Message, edit outbox: Outbox) {
  // An endorsement may complete a certificate, which goes to the validators and a gift's new owner.
  // Anything else gets at most one answer.
  claim outbox.size() - (old outbox).size()
    <= if message is :endorsement(_) { @replica.committee.members.size + 1 } else { 1 }

  if message is :endorsement(endorsement) {
    @on_endorsement(endorsement, edit outbox)
  } else {
    @replica.receive(from, message, edit outbox)
  }

  // The checkpoint settles every request of its season, one way or the other.
  season = @replica.season()
  @attempts.retain(attempt => attempt.request.statement.season == season)
}

pub fn Client.tick(edit self, now: Tick, edit outbox: Outbox) {
  @replica.tick(now, edit outbox)
  for edit attempt in @attempts {
    if now < attempt.sent_at + resend_interval { continue }
    attempt.sent_at = now
    for member in @replica.committee.members {
      if attempt.endorsements.get(member) is none {
        outbox.send(:validator(member), :request(attempt.request))
      }
    }
  }
}

fn Client.on_endorsement(edit self, endorsement: Signed<Action>, edit outbox: Outbox) {
  action = endorsement.statement.value
  at = @attempts.find_where(attempt => attempt.request.statement.value == action) else return
  @attempts[at].endorsements.put(endorsement)
  certificate = @attempts[at].endorsements.certify(@replica.committee, action) else return

  @attempts.remove(at)
  @publish(certificate, edit outbox)
}

// This is sent just once. Whoever misses it can ask, or will find it in the checkpoint.
fn Client.publish(edit self, certificate: Certificate<Action>, edit outbox: Outbox) {
  @replica.add_final(certificate)
  outbox.broadcast(@replica.committee, :final(certificate))
  if certificate.statement.move is :give(to) { outbox.send(:player(to), :final(certificate)) }
}
