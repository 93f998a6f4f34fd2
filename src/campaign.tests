import ./audit { violations }

test "honest players make every kind of move, and the audit passes" {
  campaign = play(Settings { seed: each(1..=5), cheaters: 0, loss: each(0, 30) })
  ledger = campaign.validators[0].replica.ledger
  expect campaign.validators.all(validator => validator.replica.ledger.pieces == ledger.pieces)
  expect violations(campaign.evidence()) == []

  actions = ledger.applied.list()
  expect actions.any(action => action.move is :craft)
  expect actions.any(action => action.move is :combine)
  expect actions.any(action => action.move is :give(_))
}

test "the audit passes when every player cheats" {
  campaign = play(Settings { seed: each(1..=3), seasons: 8, cheaters: 4 })
  expect violations(campaign.evidence()) == []

  // Some requests are refused by everyone, some split the validators, and some are final in secret.
  sightings = campaign.wiretap.sightings.values()
  expect sightings.any(sighting => sighting.endorsers.size == 0)
  expect sightings.any(sighting => sighting.endorsers.size == 3)
  expect sightings.any(sighting => sighting.final_at is not none and not sighting.is_published)
}
