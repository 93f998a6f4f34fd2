import ./samples { ann, bo, certified, craft, forge, forge_to_bo, give, keeping, six }
import ./signatures { issue_key }

// It leads the first round of season 1.
fn new_seat(lies: Bool) -> Seat {
  key = issue_key(:validator(2))
  Seat.new(Validator.new(key, six, 2), if lies { ScriptedLiar.new(key) } else { none })
}

// Returns whether it sends an endorsement.
fn Seat.ask(edit self, action: Action) -> Bool {
  player: Node = :player(action.player)
  @hear(player, :request(issue_key(player).sign(action)))
    .any(reply => reply.message is :endorsement(signed) and signed.statement.value == action)
}

test "only a liar endorses a rival, a theft or an illegal move" {
  lies = each(false, true)
  var seat = new_seat(lies)
  expect seat.ask(craft(ann)) and seat.has_endorsed(craft(ann))

  cheat = each(forge_to_bo(), give(bo, [forge(ann)], ann), give(bo, [forge(bo)], bo))
  expect not seat.has_endorsed(cheat)
  expect seat.ask(cheat) == lies and seat.has_endorsed(cheat) == lies
}

test "a liar reports no endorsements" {
  lies = each(false, true)
  var seat = new_seat(lies)
  expect seat.ask(craft(ann))

  sent = seat.report(1)
  expect sent.size == 6
  for envelope in sent {
    expect envelope.message is :report(report) and report.statement.endorsed.has(craft(ann)) != lies
  }
}

test "a cut validator hears and says nothing, even if it's the liar" {
  var seat = new_seat(each(false, true))
  seat.cut([])
  expect not seat.ask(craft(ann)) and not seat.has_endorsed(craft(ann))
  expect seat.hear(:player(bo), :final(certified(craft(bo)))).is_empty()
  expect seat.report(1).is_empty() and seat.propose().is_empty()
  expect seat.validator.pledges.is_open() and seat.validator.replica.ledger.applied.list() == []
}

test "on joining it gets all that it missed, however often it was cut" {
  announcements: List<Message> = [
    :final(certified(craft(ann))),
    :decision(certified(keeping([craft(ann), craft(bo)]))),
    :final(certified(craft(ann, 2, season: 2))),
  ]

  var seat = new_seat(each(false, true))
  seat.join([])
  for count in 0..=3 { seat.cut(announcements[..count]) }
  seat.join(announcements)
  seat.join(announcements)
  expect seat.validator.replica.ledger.applied.list()
    == [craft(ann), craft(bo), craft(ann, 2, season: 2)]
  expect seat.ask(craft(ann, 3, season: 2))
}
