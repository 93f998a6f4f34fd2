import ./messages { Envelope }
import ./samples { ann, bo, certified, craft, everyone, forge, forge_to_bo, keeping, six }
import ./signatures { issue_key }

// Ann has asked for the gift, and four validators have endorsed it.
fn one_short() -> Client {
  var client = Client.new(issue_key(:player(ann)), six, 2)
  var outbox = Outbox.new(:player(ann))
  client.submit(forge_to_bo(), everyone, 0, edit outbox)
  for member in 0..4 {
    expect client.hear_endorsement(member, forge_to_bo()).is_empty()
  }

  client
}

fn Client.hear_endorsement(edit self, member: ValidatorId, action: Action) -> List<Envelope> {
  var outbox = Outbox.new(:player(ann))
  @receive(
    :validator(member),
    :endorsement(issue_key(:validator(member)).sign(action)),
    edit outbox,
  )
  outbox.envelopes
}

test "the fifth endorsement publishes the gift to the validators and its new owner" {
  var client = one_short()
  expect client.hear_endorsement(3, forge_to_bo()).is_empty()
  expect client.hear_endorsement(4, craft(ann)).is_empty()

  sent = client.hear_endorsement(5, forge_to_bo())
  expect sent.size == 7 and sent.all(envelope => envelope.message is :final(_))
  expect sent[6].to == :player(bo)
  expect client.replica.ledger.applied.has(forge_to_bo())
}

test "a request is repeated to those who haven't endorsed it" {
  var client = one_short(), outbox = Outbox.new(:player(ann))
  client.tick(resend_interval, edit outbox)
  requests = outbox.envelopes.filter(envelope => envelope.message is :request(_))
  expect requests.map(envelope => envelope.to) == [:validator(4), :validator(5)]
}

test "a piece is left alone until a checkpoint drops its request" {
  var client = one_short(), outbox = Outbox.new(:player(ann))
  expect client.idle_pieces() == []
  client.receive(:validator(0), :decision(certified(keeping([]))), edit outbox)
  expect client.idle_pieces() == [forge(ann)]
}
