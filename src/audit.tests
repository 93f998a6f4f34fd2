import ./samples { ann, bo, craft, forge, forge_to_bo, give, piece }

const final_sighting = Sighting { is_requested: true, final_at: 1 }

// Two validators agree that Ann gave Bo her forge.
fn clean_run() -> Evidence {
  ending = Ending {
    checkpoints: [Checkpoint { kept: [forge_to_bo()] }],
    owners: Map.of_pairs([(forge(ann, 2), bo), (forge(bo), bo)]),
  }

  Evidence {
    player_count: 2,
    sightings: Map.of_pairs([(forge_to_bo(), final_sighting)]),
    endings: [ending, ending],
  }
}

expect violations(clean_run()) == []

test "a second final action on a version is caught" {
  var evidence = clean_run()
  evidence.sightings[craft(ann)] = final_sighting
  expect violations(evidence) == [:double_spend, :final_dropped]
}

test "a consumed version that's still in play is caught" {
  var evidence = clean_run()
  evidence.endings[1].owners[forge(ann)] = ann
  expect violations(evidence) == [:wrong_pieces]
}

test "a final action that no checkpoint kept is caught" {
  var evidence = clean_run()
  evidence.sightings[craft(bo)] = final_sighting
  expect violations(evidence) == [:final_dropped]
}

test "a quorum that formed after its checkpoint had to be kept too" {
  var evidence = clean_run()
  evidence.sightings[craft(ann)] = Sighting { is_requested: true, has_late_quorum: true }
  expect violations(evidence) == [:double_spend, :final_dropped]
}

test "a validator with its own checkpoint is caught" {
  var evidence = clean_run()
  evidence.endings[1].checkpoints = [Checkpoint { kept: [] }]
  expect violations(evidence) == [:disagreement]
}

test "an action that its player never asked for is caught" {
  var evidence = clean_run()
  evidence.sightings[forge_to_bo()].is_requested = false
  expect violations(evidence) == [:theft]
}

test "an action on someone else's piece is caught" {
  var evidence = clean_run()
  theft = give(bo, [forge(ann)], bo)
  evidence.sightings = Map.of_pairs([(theft, final_sighting)])
  for edit ending in evidence.endings { ending.checkpoints = [Checkpoint { kept: [theft] }] }
  expect violations(evidence) == [:theft]
}

// Ann and Bo each craft in season 1. Season 2 keeps these actions, though none had a quorum.
fn two_seasons(second: [Action]) -> Evidence {
  first: List<Action> = [craft(ann), craft(bo)]
  sightings = Map.of(first + second, action => (copy action, Sighting { is_requested: true }))
  ending = Ending {
    checkpoints: [Checkpoint { kept: first }, Checkpoint { kept: second }],
    owners: Map.of_pairs([
      (forge(ann, 3), bo),
      (piece(ann, 1, 2), bo),
      (forge(bo, 2), bo),
      (piece(bo, 1), bo),
    ]),
  }

  Evidence { player_count: 2, sightings, endings: [ending, ending] }
}

fn bundle() -> Action { give(ann, [forge(ann, 2), piece(ann, 1)], bo, season: 2) }

expect violations(two_seasons([bundle()])) == []

test "a double spend is caught on any input, across seasons, and if only checkpoints made it" {
  rival = give(ann, [each(forge(ann), forge(ann, 2), piece(ann, 1))], bo, season: 2)
  expect violations(two_seasons([bundle(), rival])).has(:double_spend)
}

test "a piece with the wrong owner is caught" {
  var evidence = two_seasons([bundle()])
  evidence.endings[each(0, 1)].owners[piece(ann, 1, 2)] = ann
  expect violations(evidence) == [:wrong_pieces]
}

test "a difference in any one season's checkpoint is caught" {
  var evidence = two_seasons([bundle()])
  evidence.endings[1].checkpoints[each(0, 1)].kept.clear()
  expect violations(evidence) == [:disagreement]
}

test "a final action that a later season dropped is caught" {
  var evidence = two_seasons([bundle()])
  evidence.sightings[craft(bo, 2, season: 2)] = final_sighting
  expect violations(evidence) == [:final_dropped]
}

test "a kept action that was never even sent is caught" {
  var evidence = two_seasons([bundle()])
  evidence.sightings.swap_remove(bundle())
  expect violations(evidence) == [:theft]
}

test "someone else's piece is caught among a player's own" {
  theft = give(ann, [forge(ann, 2), piece(bo, 1)], bo, season: 2)
  expect violations(two_seasons([theft])).has(:theft)
}
