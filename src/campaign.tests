test "honest players make every kind of move, and the validators end with the same pieces" {
  campaign = play(Settings { seed: each(1..=5), loss: each(0, 30) })
  ledger = campaign.validators[0].replica.ledger
  expect campaign.validators.all(validator => validator.replica.ledger.pieces == ledger.pieces)

  actions = ledger.applied.list()
  expect actions.any(action => action.move is :craft)
  expect actions.any(action => action.move is :combine)
  expect actions.any(action => action.move is :give(_))
}
