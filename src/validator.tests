import ./actions { ActionSet }
import ./messages { Envelope }
import ./samples { ann, certified, craft, everyone, forge, forge_to_bo, forge_to_cy, keeping, six }
import ./signatures { issue_key }

// Six validators on a network that takes one tick, and loses only what a test says.
type Bench { validators: List<Validator>, in_flight: List<Envelope> = [], now: Tick = 0 }

fn Bench.new() -> Bench {
  Bench { validators: everyone.map(member => Validator.new(issue_key(:validator(member)), six, 3)) }
}

// Hands one validator a message from Ann, and returns what it sends.
fn Bench.tell(edit self, member: Size, message: Message) -> List<Message> {
  var outbox = Outbox.new(:validator(member))
  @validators[member].receive(:player(ann), message, @now, edit outbox)
  outbox.envelopes.map(envelope => envelope.message)
}

// Returns how many of these validators endorse the action.
fn Bench.ask(edit self, members: [Size], action: Action) -> Size {
  request: Message = :request(issue_key(:player(action.player)).sign(action))
  members.count(member => @tell(member, request) is [:endorsement(_)])
}

fn Bench.run(edit self, ticks: Size, is_lost: fn(Envelope) -> Bool) {
  for _ in 0..ticks {
    @now += 1
    arrived = replace(edit @in_flight, []).filter(envelope => not is_lost(envelope))
    for member in everyone {
      var outbox = Outbox.new(:validator(member))
      for envelope in arrived.filter(each => each.to == :validator(member)) {
        @validators[member].receive(envelope.from, envelope.message, @now, edit outbox)
      }

      @validators[member].tick(@now, edit outbox)
      @in_flight.extend(outbox.envelopes)
    }
  }
}

// The first season's decision, which these validators must all have.
fn Bench.decision(self, members: [Size]) -> Vote {
  votes = members.map(member => copy @validators[member].replica.decisions[0].statement.value)
  expect votes.all(vote => vote.checkpoint == votes[0].checkpoint)
  votes[0]
}

fn is_cut_off(envelope: Envelope, member: Size) -> Bool {
  envelope.from == :validator(member) or envelope.to == :validator(member)
}

test "a piece that's frozen by an even split can be used in the next season" {
  var bench = Bench.new()
  expect bench.ask([0, 1, 2], forge_to_bo()) == 3
  expect bench.ask(everyone, forge_to_cy()) == 3
  expect bench.ask(everyone, craft(ann)) == 0

  bench.run(season_length + 10, _ => false)
  expect bench.decision(everyone).checkpoint.kept == []
  expect bench.ask(everyone, forge_to_bo()) == 0
  expect bench.ask(everyone, craft(ann, season: 2)) == 6
}

test "a final action that nobody published is kept, whoever is cut off" {
  var bench = Bench.new()
  expect bench.ask([5], forge_to_cy()) == 1
  expect bench.ask(everyone, forge_to_bo()) == 5

  absent = each(0..6)
  present = everyone.filter(member => member != absent)
  bench.run(season_length + 100, envelope => is_cut_off(envelope, absent))
  expect bench.decision(present).checkpoint.kept == [forge_to_bo()]
  expect bench.decision(present).round == if absent == 2 { 2 } else { 1 }

  bench.run(20, _ => false)
  expect bench.decision(everyone).checkpoint.kept == [forge_to_bo()]
  expect bench.ask(everyone, craft(ann, season: 2)) == 0
}

test "a decision that only one validator saw is repeated by the next leader" {
  var bench = Bench.new()
  expect bench.ask([0, 1, 2], forge_to_bo()) == 3

  // With all six reports the gift is ruled out, but only validator 5 hears the votes.
  bench.run(season_length + 10, envelope => {
    envelope.message is :decision(_)
      or (envelope.message is :vote(_) and envelope.to != :validator(5))
  })

  expect bench.validators.map(validator => validator.replica.season()) == [1, 1, 1, 1, 1, 2]

  // Without its report, a fresh checkpoint would keep the gift.
  bench.run(100, envelope => {
    is_cut_off(envelope, 5) or (envelope.message is :vote(vote) and vote.statement.round == 1)
  })

  expect bench.decision(everyone).round == 2
  expect bench.decision(everyone).checkpoint.kept == []
}

test "a validator that missed a certificate asks the player for it" {
  var bench = Bench.new()
  request: Message = :request(issue_key(:player(ann)).sign(craft(ann, 2)))
  expect bench.tell(0, request) is [:want_origin(missing)] and missing == forge(ann, 2)
  _ = bench.tell(0, :final(certified(craft(ann))))
  expect bench.tell(0, request) is [:endorsement(_)]
}

fn report_by(member: Size, round: Size) -> Signed<Report> {
  issue_key(:validator(member))
    .sign(Report { season: 1, round, endorsed: ActionSet.new(), last_vote: none })
}

test "one validator can't close the season early, but two can" {
  var bench = Bench.new()
  _ = bench.tell(0, :report(report_by(1, 1000)))
  _ = bench.tell(0, :report(report_by(6, 1000)))
  expect bench.validators[0].pledges.is_open()
  _ = bench.tell(0, :report(report_by(2, 3)))
  expect bench.validators[0].pledges.round == 3
}

type Signer = Int where 0 <= it <= 11
type EarlyRound = Int where 1 <= it <= 6

// Eleven validators can have two liars, and seat 11 is an outsider's.
test "a validator is in the latest round that three of eleven have reported" (
  reports: List<(Signer, EarlyRound)>,
) {
  var validator = Validator.new(issue_key(:validator(0)), Committee.new(11), 2)
  var outbox = Outbox.new(:validator(0))
  for at, (member, round) in reports {
    validator.receive(:validator(member), :report(report_by(member, round)), 0, edit outbox)

    var expected = 0
    for candidate in 1..=6 {
      reached = reports[..at + 1].filter(((seat, reported)) => seat < 11 and reported >= candidate)
      if Set.of(reached.map(report => report.0)).size >= 3 { expected = candidate }
    }

    expect validator.pledges.round == expected
  }
}

test "a late copy of an earlier report doesn't displace a later one" {
  var bench = Bench.new()
  for (member, round) in [(1, 3), (1, 1), (2, 3)] {
    _ = bench.tell(0, :report(report_by(member, round)))
  }

  expect bench.validators[0].pledges.round == 3
}

test "a late copy of an earlier vote doesn't displace a later one" {
  var bench = Bench.new()
  for (member, round) in [(1, 2), (1, 1), (2, 2), (3, 2), (4, 2), (5, 2)] {
    expect bench.validators[0].replica.season() == 1
    vote = issue_key(:validator(member)).sign(Vote { ..keeping([]), round })
    _ = bench.tell(0, :vote(vote))
  }

  expect bench.validators[0].replica.season() == 2
}

test "each round lasts longer than the last, and the season closes once votes get through" {
  var bench = Bench.new()
  bench.run(season_length + 10, envelope => envelope.message is :vote(_))
  for round in 1..=4 {
    expect bench.validators.all(validator => validator.pledges.round == round)
    bench.run(round_timeout * round, envelope => envelope.message is :vote(_))
  }

  bench.run(30, _ => false)
  expect bench.decision(everyone).round == 5
}

test "only the round's leader gets a vote" {
  var bench = Bench.new(), reports = Roll.new<Report>()
  for member in everyone {
    reports.put(report_by(member, 1))
    _ = bench.tell(0, :report(report_by(member, 1)))
  }

  proposal = Proposal { season: 1, round: 1, reports }
  expect bench.tell(0, :proposal(issue_key(:validator(1)).sign(proposal))).is_empty()
  expect bench.tell(0, :proposal(issue_key(:validator(2)).sign(proposal))) is [:vote(_), ..]
}

test "a leader who replays last season's reports gets no votes, and the final action is kept" {
  var bench = Bench.new(), reports = Roll.new<Report>()
  for member in everyone { reports.put(report_by(member, 1)) }
  bench.run(season_length + 10, _ => false)
  expect bench.ask(everyone, craft(ann, season: 2)) == 6

  // Everyone closes season 2, and waits for validator 3 to propose.
  bench.run(season_length + 10, envelope => envelope.message is :proposal(_))
  expect bench.validators.all(validator => validator.pledges.round == 1)

  // It signs the old proposal as it was, or with the new season on it.
  replay = issue_key(:validator(3)).sign(Proposal { season: each(1, 2), round: 1, reports })
  for member in everyone { expect bench.tell(member, :proposal(replay)).is_empty() }

  bench.run(20, _ => false)
  for validator in bench.validators {
    expect validator.replica.decisions[1].statement.value
      == keeping([craft(ann, season: 2)], season: 2)
  }
}

test "players can't close a season or decide its checkpoint" {
  var bench = Bench.new()
  for player in everyone {
    key = issue_key(:player(player))
    _ = bench.tell(0, :report(key.sign(report_by(player, 1).statement.value)))
    _ = bench.tell(0, :vote(key.sign(keeping([]))))
  }

  expect bench.validators[0].pledges.is_open() and bench.validators[0].replica.season() == 1
}
