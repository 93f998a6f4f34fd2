import ./samples { ann, bo, cy, forge, give }
import ./signatures { issue_key }

const to_bo = give(ann, [forge(ann)], bo)
const to_cy = give(ann, [forge(ann)], cy)

// Returns a liar that has had both of Ann's conflicting requests, and what it sent her.
fn after_both_requests(lie: Lie) -> (Liar, List<Message>) {
  var liar = Liar.new(issue_key(:validator(0)), lie, Committee.new(6), random.new(1))
  var outbox = Outbox.new(:validator(0))
  for action in [to_bo, to_cy] {
    message: Message = :request(issue_key(:player(ann)).sign(action))
    liar.overhear(Envelope { from: :player(ann), to: :validator(0), message }, 1, edit outbox)
  }

  sent = liar.tamper(outbox).envelopes.map(envelope => envelope.message)
  (liar, sent)
}

// What each validator is told was endorsed, when the truth is the gift to Bo.
fn stories(lie: Lie) -> Set<List<Action>> {
  var liar = after_both_requests(lie).0, endorsed = ActionSet.new()
  _ = endorsed.add(to_bo)
  report = Report { season: 1, round: 1, endorsed, last_vote: none }
  var outbox = Outbox.new(:validator(0))
  outbox.broadcast(Committee.new(6), :report(issue_key(:validator(0)).sign(report)))

  var told = Set<List<Action>>()
  for envelope in liar.tamper(outbox).envelopes {
    if envelope.message is :report(signed) { told.add(signed.statement.endorsed.list()) }
  }

  told
}

test "a liar endorses both sides of a conflict, unless it's silent" {
  expect after_both_requests(each(:two_faced, :denier)).1 is [:endorsement(_), :endorsement(_)]
  expect after_both_requests(:silent).1.is_empty()
}

test "each liar misreports in its own way" {
  expect stories(:silent).is_empty()
  expect stories(:denier).keys() is [story] and story.is_empty()
  expect stories(:two_faced).size == 2
}
