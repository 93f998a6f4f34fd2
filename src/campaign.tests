import ./audit { violations }

test "honest players make every kind of move, and the audit passes" {
  campaign = play(Settings { seed: each(1..=5), loss: each(0, 30) })
  ledger = campaign.validators[0].replica.ledger
  expect campaign.validators.all(validator => validator.replica.ledger.pieces == ledger.pieces)
  expect violations(campaign.evidence()) == []

  actions = ledger.applied.list()
  expect actions.any(action => action.move is :craft)
  expect actions.any(action => action.move is :combine)
  expect actions.any(action => action.move is :give(_))
}
