import ./samples { ann, bo, craft, forge, give }

const gift = give(ann, [forge(ann)], bo)
const final_sighting = Sighting { is_requested: true, final_at: 1 }

// Two validators agree that Ann gave Bo her forge.
fn clean_run() -> Evidence {
  ending = Ending {
    checkpoints: [Checkpoint { kept: [gift] }],
    owners: Map.of_pairs([(forge(ann, 2), bo), (forge(bo), bo)]),
  }

  Evidence {
    player_count: 2,
    sightings: Map.of_pairs([(gift, final_sighting)]),
    endings: [ending, ending],
  }
}

expect violations(clean_run()) == []

test "a second final action on a version is caught" {
  var evidence = clean_run()
  evidence.sightings[craft(ann)] = final_sighting
  expect violations(evidence) == [:double_spend, :final_dropped]
}

test "a consumed version that's still in play is caught" {
  var evidence = clean_run()
  evidence.endings[1].owners[forge(ann)] = ann
  expect violations(evidence) == [:wrong_pieces]
}

test "a final action that no checkpoint kept is caught" {
  var evidence = clean_run()
  evidence.sightings[craft(bo)] = final_sighting
  expect violations(evidence) == [:final_dropped]
}

test "a validator with its own checkpoint is caught" {
  var evidence = clean_run()
  evidence.endings[1].checkpoints = [Checkpoint { kept: [] }]
  expect violations(evidence) == [:disagreement]
}

test "an action that its player never asked for is caught" {
  var evidence = clean_run()
  evidence.sightings[gift].is_requested = false
  expect violations(evidence) == [:theft]
}

test "an action on someone else's piece is caught" {
  var evidence = clean_run()
  theft = give(bo, [forge(ann)], bo)
  evidence.sightings = Map.of_pairs([(theft, final_sighting)])
  for edit ending in evidence.endings { ending.checkpoints = [Checkpoint { kept: [theft] }] }
  expect violations(evidence) == [:theft]
}
