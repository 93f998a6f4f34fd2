// What nodes say to each other. Any message may be lost, delayed or repeated.
import ./actions { Action, Version }
import ./checkpoints { Proposal, Report, Vote }
import ./committee { Committee }
import ./signatures { Certificate, Node, Signed }

// Simulated time.
pub type Tick = Size

// How often a node repeats whatever hasn't had its effect yet.
pub const resend_interval = 10

pub type Message =
  | request(Signed<Action>)      // signed by the player
  | endorsement(Signed<Action>)  // signed by a validator
  | final(Certificate<Action>)
  | report(Signed<Report>)
  | proposal(Signed<Proposal>)
  | vote(Signed<Vote>)
  | decision(Certificate<Vote>)
  | want_origin(Version)  // asks for the final action that made this version
  | want_decision(Size)   // asks how this season ended

pub data Envelope { from: Node, to: Node, message: Message }

// What a node sends in answer to one message or one tick.
pub type Outbox { pub readonly sender: Node, pub readonly envelopes: List<Envelope> = [] }

pub fn Outbox.new(sender: Node) -> Outbox { Outbox { sender } }

pub spec fn Outbox.size(self) -> Size { @envelopes.size }

pub fn Outbox.send(edit self, to: Node, take message: Message) {
  @envelopes.push(Envelope { from: @sender, to, message })
}

// Sends to every validator. If the sender is one, it gets a copy too.
pub fn Outbox.broadcast(edit self, committee: Committee, message: Message) {
  claim @size() == (old self).size() + committee.members.size

  for member in committee.members { @send(:validator(member), message) }
}
