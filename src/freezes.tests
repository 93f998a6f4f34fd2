import ./client { signed_request }
import ./messages { Message }
import ./roster { Roster }
import ./samples { ann, bo, combine, craft, cy, endorsement, forge, forge_to_bo, give, piece, six }
import ./signatures { issue_key }

fn new_wiretap(liar_seat: ValidatorId? = 5) -> Wiretap {
  Wiretap.new(Roster.new(six, liar_seat), player_count: 3)
}

fn request(action: Action) -> Message { signed_request(issue_key(:player(action.player)), action) }

fn freezes_after(
  endorsed: [(Action, List<ValidatorId>)],
  forged: [Action] = [],
  liar_seat: ValidatorId? = 5,
) -> List<Freeze> {
  var wiretap = new_wiretap(liar_seat)
  for (action, members) in endorsed {
    if not forged.has(action) { wiretap.observe(request(action), 0) }
    for member in members { wiretap.observe(endorsement(member, action), 0) }
  }

  find_freezes(wiretap)
}

fn piece_to_bo() -> Action { give(ann, [piece(ann, 1)], bo) }
fn piece_to_cy() -> Action { give(ann, [piece(ann, 1)], cy) }
fn both() -> Action { combine(ann, [piece(ann, 1), piece(ann, 2)]) }

test "a split freezes every piece that either request uses" {
  expect freezes_after([(piece_to_bo(), [0, 1, 2, 5]), (both(), [3, 4, 5])]) == [
    Freeze {
      season: 1,
      requests: [piece_to_bo(), both()],
      versions: [piece(ann, 1), piece(ann, 2)],
    },
  ]
}

test "a conflict that one side wins freezes only the loser's other pieces" {
  expect freezes_after([(piece_to_bo(), [0, 1, 2, 3, 5]), (piece_to_cy(), [4, 5])]) == []
  expect freezes_after([(piece_to_bo(), [0, 1, 2, 3, 5]), (both(), [4, 5])])
    == [Freeze { season: 1, requests: [piece_to_bo(), both()], versions: [piece(ann, 2)] }]
}

test "a request that ran out of time isn't a freeze, whatever else the liar endorsed" {
  expect freezes_after([(piece_to_bo(), [0, 1]), (piece_to_cy(), [5])]) == []
}

test "a request that only the liar endorsed keeps a piece unfrozen, unless it's forged" {
  other = give(ann, [piece(ann, 2)], bo)
  endorsed: List<(Action, List<ValidatorId>)> = [
    (piece_to_bo(), [5]),
    (other, [1, 2, 3, 4, 5]),
    (both(), [0]),
  ]
  expect freezes_after(endorsed) == []
  expect freezes_after(endorsed, forged: [piece_to_bo()])
    == [Freeze { season: 1, requests: [other, both()], versions: [piece(ann, 1)] }]
}

test "requests in different seasons don't conflict" {
  expect freezes_after([(piece_to_bo(), [0, 1]), (Action { ..piece_to_cy(), season: 2 }, [2, 3])])
    == []
}

test "a piece isn't frozen while a quorum could still endorse a new action on it" {
  expect freezes_after([(piece_to_bo(), [0, 1, 2, 3, 4]), (both(), [5])], liar_seat: none) == []
}

test "a version can be asked about after each endorsement, and the liar can thaw it" {
  var wiretap = new_wiretap(), contenders = Contenders.new(season: 1), answers = List<Bool>()
  for (action, member) in [
    (piece_to_bo(), 0),
    (piece_to_bo(), 1),
    (piece_to_cy(), 5),
    (piece_to_cy(), 4),
    (piece_to_bo(), 5),
  ] {
    wiretap.observe(endorsement(member, action), 0)
    contenders.enter(wiretap.id_of(action) else panic("it was just seen"), wiretap)
    answers.push(contenders.sift_for_frozen([piece(ann, 1)], wiretap) == [piece(ann, 1)])
    expect find_freezes(wiretap).all(freeze => freeze.season == 1)
  }

  expect answers == [false, false, false, true, false]
}

// Whether the action would be hopeless if its player asked for it now.
fn would_be_hopeless(take wiretap: Wiretap, action: Action) -> Bool {
  wiretap.observe(request(action), 0)
  is_hopeless(wiretap.id_of(action) else panic("it was just seen"), wiretap)
}

test "a final gift makes its giver's requests hopeless from its own season on" {
  var wiretap = new_wiretap()
  for member in 0..5 {
    wiretap.observe(endorsement(member, forge_to_bo(season: 2)), 0)
  }

  season = each(1..=3)
  expect would_be_hopeless(wiretap, craft(ann, 1, season)) == (season >= 2)
  expect would_be_hopeless(wiretap, craft(ann, 2, season)) == (season >= 2)
  expect not would_be_hopeless(wiretap, give(bo, [forge(ann, 2)], cy, season))
}

test "an input that doesn't exist yet neither makes a request hopeless nor excuses another input" {
  expect not would_be_hopeless(new_wiretap(), give(ann, [piece(bo, 7), forge(ann)], cy))
  expect would_be_hopeless(new_wiretap(), give(ann, [piece(bo, 7), forge(bo)], cy))
}

test "an illegal move is hopeless, even with the player's own pieces" {
  expect would_be_hopeless(new_wiretap(), give(ann, [forge(ann)], each(ann, 3)))
}
