import ./samples { ann, bo, certified, craft, forge, give, keeping, piece, six }

fn new_replica() -> Replica { Replica.new(six, 3) }

// Returns the messages that it sends in answer.
fn Replica.hear(edit self, message: Message) -> List<Message> {
  var outbox = Outbox.new(:player(bo))
  @receive(:validator(0), message, edit outbox)
  outbox.envelopes.map(envelope => envelope.message)
}

fn gift() -> Action { give(ann, [piece(ann, 2)], bo) }

test "certificates that arrive backward are fetched, applied and then served" {
  var replica = new_replica()
  expect replica.hear(:final(certified(gift()))) is [:want_origin(first)] and first == piece(ann, 2)
  expect replica.hear(:final(certified(craft(ann, 2)))) is [:want_origin(second)]
    and second == forge(ann, 2)
  expect replica.ledger.applied.list() == []

  expect replica.hear(:final(certified(craft(ann)))).is_empty()
  expect replica.hear(:final(certified(gift()))).is_empty()
  expect replica.ledger.applied.list() == [craft(ann), craft(ann, 2), gift()]
  expect replica.hear(:want_origin(piece(ann, 2, 2))) is [:final(served)]
    and served.statement.value == gift()
}

test "a certificate's sender is asked only about that one, and a tick asks about them all" {
  var replica = new_replica()
  for player in [ann, bo] {
    expect replica.hear(:final(certified(craft(player, 2)))) is [:want_origin(missing)]
      and missing == forge(player, 2)
  }

  // What this one lacks is already waiting here.
  expect replica.hear(:final(certified(gift()))).is_empty()

  var outbox = Outbox.new(:player(bo))
  replica.tick(resend_interval, edit outbox)
  expect outbox.envelopes.map(envelope => envelope.message)
      is [:want_decision(1), :want_origin(first), :want_origin(second)]
    and [first, second] == [forge(ann, 2), forge(bo, 2)]
}

test "too few signatures, or another season's, change nothing" {
  var replica = new_replica()
  _ = replica.hear(:final(certified(craft(ann), 4)))
  _ = replica.hear(:final(certified(craft(ann, season: 2))))
  _ = replica.hear(:decision(certified(keeping([craft(ann)]), 4)))
  _ = replica.hear(:decision(certified(keeping([craft(ann)], season: 2))))
  expect replica.season() == 1 and replica.ledger.applied.list() == []
}

test "a checkpoint supplies what a node missed, in any order" {
  var replica = new_replica()
  _ = replica.hear(:final(certified(craft(ann))))
  expect replica.hear(:want_decision(each(0, 1, 2))).is_empty()

  _ = replica.hear(:decision(certified(keeping([gift(), craft(ann, 2), craft(ann)]))))
  expect replica.season() == 2
  expect replica.ledger.owned_by(bo) == [forge(bo), piece(ann, 2, 2)]
  expect replica.hear(:want_decision(1)) is [:decision(_)]
}
