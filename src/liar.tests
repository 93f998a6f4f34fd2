import ./samples { ann, forge_to_bo, forge_to_cy, keeping, six }
import ./signatures { issue_key }

fn gifts(season: Size) -> List<Action> { [forge_to_bo(season), forge_to_cy(season)] }

// The truth is that the gift to Bo was endorsed.
fn true_report(season: Size) -> Report {
  var endorsed = ActionSet.new()
  _ = endorsed.add(gifts(season)[0])
  Report { season, round: 1, endorsed, last_vote: none }
}

// Returns what it really sends in answer.
fn Liar.hear(edit self, from: Node, take message: Message, season: Size) -> List<Message> {
  var outbox = Outbox.new(:validator(0))
  @overhear(Envelope { from, to: :validator(0), message }, season, edit outbox)
  @tamper(outbox).envelopes.map(envelope => envelope.message)
}

// Returns what it really sends when its honest self broadcasts this, and repeats it a few times.
fn Liar.retell(edit self, message: Message) -> List<Message> {
  var outbox = Outbox.new(:validator(0))
  for _ in 0..5 { outbox.broadcast(six, message) }
  @tamper(outbox).envelopes.map(envelope => envelope.message)
}

// Returns a liar that has had both of Ann's conflicting requests and everyone's report in each
// season up to this one, and what it sent her in the last.
fn after_both_requests(lie: Lie, last_season: Size) -> (Liar, List<Message>) {
  var liar = Liar.new(issue_key(:validator(0)), lie, six, random.new(1)), sent = List<Message>()
  for season in 1..=last_season {
    sent.clear()
    for gift in gifts(season) {
      sent.append(liar.hear(:player(ann), :request(issue_key(:player(ann)).sign(gift)), season))
    }

    for member in six.members {
      report = issue_key(:validator(member)).sign(true_report(season))
      _ = liar.hear(:validator(member), :report(report), season)
    }
  }

  (liar, sent)
}

// What the validators are told was endorsed.
fn stories(lie: Lie, season: Size) -> Set<List<Action>> {
  var liar = after_both_requests(lie, season).0, told = Set<List<Action>>()
  for message in liar.retell(:report(issue_key(:validator(0)).sign(true_report(season)))) {
    :report(signed) = message else panic("a report stays a report")
    expect signed.statement.season == season  // Otherwise everyone would just ignore it.
    told.add(signed.statement.endorsed.list())
  }

  told
}

test "a liar endorses both sides of a conflict, unless it's silent" {
  season: Size = each(1, 2, 9)
  sent = after_both_requests(each(:two_faced, :denier), season).1
  expect sent is [:endorsement(_), :endorsement(_)]
  expect after_both_requests(:silent, season).1.is_empty()
}

test "each liar misreports in its own way, in every season" {
  season: Size = each(1, 2, 9)
  expect stories(:silent, season).is_empty()
  expect stories(:denier, season).keys() is [story] and story.is_empty()
  expect stories(:two_faced, season) == Set.of(gifts(season).map(gift => copy [gift][..]))
}

test "the two-faced liar votes for different checkpoints, in every season" {
  season: Size = each(1, 2, 9)
  var liar = after_both_requests(:two_faced, season).0, told = Set<Vote>()
  for message in liar.retell(:vote(issue_key(:validator(0)).sign(keeping([], season)))) {
    if message is :vote(signed) { told.add(signed.statement.value) }
  }

  [to_bo, to_cy] = gifts(season) else panic("there are two")
  expect told == Set.of([keeping([], season), keeping([to_bo], season), keeping([to_cy], season)])
}

// How many of the six reports it puts in each of its proposals.
fn proposal_sizes(lie: Lie, season: Size) -> Set<Size> {
  var liar = after_both_requests(lie, season).0, sizes = Set<Size>()
  proposal = Proposal { season, round: 1, reports: Roll.new() }
  for message in liar.retell(:proposal(issue_key(:validator(0)).sign(proposal))) {
    :proposal(signed) = message else panic("a proposal stays a proposal")
    sizes.add(six.members.count(member => signed.statement.report_from(member) is not none))
  }

  sizes
}

test "a lying leader chooses which reports to propose, in every season" {
  season: Size = each(1, 2, 9)
  expect proposal_sizes(:denier, season).keys() == [5]
  expect proposal_sizes(:two_faced, season).keys().sorted() == [4, 5, 6]
}
