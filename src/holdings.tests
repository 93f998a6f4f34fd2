import ./samples { ann, bo, craft, cy, forge, give, piece }

test "a version is spent, and its next one is owned, from the season when that became final" {
  var holdings = Holdings.new(3)
  holdings.add(give(ann, [forge(ann)], bo), since: 2)
  holdings.add(give(ann, [forge(ann)], bo), since: 3)

  season = each(1..=3)
  expect holdings.rules_out(craft(ann, 1, season)) == (season >= 2)
  expect holdings.rules_out(craft(ann, 2, season)) == (season >= 2)
  expect not holdings.rules_out(give(bo, [forge(ann, 2)], cy, season))
}

test "an input that doesn't exist yet neither rules out an action nor excuses another input" {
  holdings = Holdings.new(3)
  expect not holdings.rules_out(give(ann, [piece(bo, 7), forge(ann)], cy))
  expect holdings.rules_out(give(ann, [piece(bo, 7), forge(bo)], cy))
}
