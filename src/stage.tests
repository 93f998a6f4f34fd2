import ./samples { ann, bo, craft, cy, forge, give }

const everyone: List<ValidatorId> = [0, 1, 2, 3, 4, 5]
const to_bo = give(ann, [forge(ann)], bo)
const to_cy = give(ann, [forge(ann)], cy)

fn Stage.show(
  edit self,
  line: Size,
  action: Action,
  members: [ValidatorId],
  is_hidden: Bool = false,
) -> Outcome {
  Action { player, move, inputs, .. } = action
  @request(line, Request { player, move, inputs, shown_to: Set.of(members), is_hidden })
}

// The validators that have applied the action.
fn Stage.knowers(self, action: Action) -> List<ValidatorId> {
  everyone.filter(member => @seats[member].validator.replica.ledger.applied.has(action))
}

test "repeats add up to a quorum, and then the certificate goes to everyone" {
  var stage = Stage.new(Cast {})
  for member in 0..5 {
    expect stage.knowers(to_bo) == []
    outcome = stage.show(10 + member, to_bo, [0, member])
    expect outcome.endorsers == everyone[..member + 1] and outcome.is_final == (member == 4)
    expect outcome.reasons == []
  }

  expect stage.knowers(to_bo) == everyone and stage.wiretap.sightings[to_bo].final_at == 14
  expect stage.show(15, to_bo, everyone).reasons == [(5, :refused(:consumed(forge(ann))))]
}

test "a hidden certificate goes nowhere until a later line sends it" {
  var stage = Stage.new(Cast {})
  expect stage.show(1, craft(ann), everyone, is_hidden: true).is_final
  expect stage.show(2, craft(ann, 2), [3]).reasons == [(3, :refused(:unknown(forge(ann, 2))))]
  expect stage.knowers(craft(ann)) == []

  _ = stage.show(3, craft(ann), [0])
  expect stage.show(4, craft(ann, 2), everyone).is_final
}

test "a rival is known by its first line, and is the reason even if this request wins" {
  var stage = Stage.new(Cast {})
  stage.cut(0)
  expect stage.show(2, to_bo, [0]).reasons == [(0, :cut_off)]
  stage.join(0)
  _ = stage.show(4, to_bo, [0])

  outcome = stage.show(5, to_cy, everyone)
  expect outcome.is_final and outcome.reasons == [(0, :rival(2))] and outcome.frozen == []
}

test "a split freezes a piece, but a cut validator could still help" {
  var stage = Stage.new(Cast {})
  for member in [3, 4, 5] { stage.cut(member) }
  expect stage.show(1, to_bo, [0, 1]).frozen == []
  expect stage.show(2, to_cy, everyone).frozen == []

  stage.join(3)
  expect stage.show(3, to_cy, everyone).frozen == [forge(ann)]

  twice = give(bo, [forge(bo), forge(ann), forge(ann)], cy)
  expect stage.show(4, twice, everyone).frozen == [forge(ann)]
}

test "a certificate that's sent while everyone is cut reaches each one as it joins" {
  var stage = Stage.new(Cast {})
  _ = stage.show(1, to_bo, everyone[..5], is_hidden: true)
  for member in everyone { stage.cut(member) }
  outcome = stage.show(2, to_bo, everyone)
  expect outcome.is_final and outcome.reasons == [(5, :cut_off)]

  for member in everyone {
    expect stage.knowers(to_bo) == everyone[..member]
    stage.join(member)
  }
}
