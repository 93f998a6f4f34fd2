import ./samples { ann, bo, combine, cy, give, piece, six }

const dealt = Holdings.new(3)
const with_liar = Roster.new(six, liar_seat: 5)

// Validator 5 is the liar.
fn freezes_after(endorsed: [(Action, List<ValidatorId>)], forged: [Action] = []) -> List<Freeze> {
  sightings = Map.of(endorsed, ((action, members)) => {
    (copy action, Sighting { is_requested: not forged.has(action), endorsers: Set.of(members) })
  })

  Endorsements { sightings, holdings: dealt, roster: with_liar }.freezes()
}

fn piece_to_bo() -> Action { give(ann, [piece(ann, 1)], bo) }
fn piece_to_cy() -> Action { give(ann, [piece(ann, 1)], cy) }
fn both() -> Action { combine(ann, [piece(ann, 1), piece(ann, 2)]) }

test "a split freezes every piece that either request uses" {
  expect freezes_after([(piece_to_bo(), [0, 1, 2, 5]), (both(), [3, 4, 5])]) == [
    Freeze {
      season: 1,
      requests: [piece_to_bo(), both()],
      versions: [piece(ann, 1), piece(ann, 2)],
    },
  ]
}

test "a conflict that one side wins freezes only the loser's other pieces" {
  expect freezes_after([(piece_to_bo(), [0, 1, 2, 3, 5]), (piece_to_cy(), [4, 5])]) == []
  expect freezes_after([(piece_to_bo(), [0, 1, 2, 3, 5]), (both(), [4, 5])])
    == [Freeze { season: 1, requests: [piece_to_bo(), both()], versions: [piece(ann, 2)] }]
}

test "a request that ran out of time isn't a freeze, whatever else the liar endorsed" {
  expect freezes_after([(piece_to_bo(), [0, 1]), (piece_to_cy(), [5])]) == []
}

test "a request that only the liar endorsed keeps a piece unfrozen, unless it's forged" {
  other = give(ann, [piece(ann, 2)], bo)
  endorsed: List<(Action, List<ValidatorId>)> = [
    (piece_to_bo(), [5]),
    (other, [1, 2, 3, 4, 5]),
    (both(), [0]),
  ]
  expect freezes_after(endorsed) == []
  expect freezes_after(endorsed, forged: [piece_to_bo()])
    == [Freeze { season: 1, requests: [other, both()], versions: [piece(ann, 1)] }]
}

test "requests in different seasons don't conflict" {
  expect freezes_after([(piece_to_bo(), [0, 1]), (Action { ..piece_to_cy(), season: 2 }, [2, 3])])
    == []
}

test "a piece isn't frozen while a quorum could still endorse a new action on it" {
  sightings = Map.of_pairs([
    (piece_to_bo(), Sighting { endorsers: Set.of([0, 1, 2, 3, 4]) }),
    (both(), Sighting { endorsers: Set.of([5]) }),
  ])

  expect Endorsements {
    sightings,
    holdings: dealt,
    roster: Roster.new(six, liar_seat: none),
  }.freezes() == []
}

test "a version can be asked about after each endorsement, and the liar can thaw it" {
  var sightings = Map<Action, Sighting>(), contenders = Contenders {}, answers = List<Bool>()
  for (action, member) in [
    (piece_to_bo(), 0),
    (piece_to_bo(), 1),
    (piece_to_cy(), 5),
    (piece_to_cy(), 4),
    (piece_to_bo(), 5),
  ] {
    sightings.get_or_insert(action, Sighting {}).endorsers.add(member)
    endorsements = Endorsements { sightings, holdings: dealt, roster: with_liar }
    endorsements.update(edit contenders, action)
    answers.push(endorsements.is_frozen(1, piece(ann, 1), edit contenders))
    expect not endorsements.is_frozen(2, piece(ann, 1), edit contenders)
  }

  expect answers == [false, false, false, true, false]
}
