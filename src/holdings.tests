import ./samples { ann, bo, forge, forge_to_bo }

test "a version is spent, and its next one is owned, from the season when that became final" {
  var holdings = Holdings.new(3)
  holdings.add(forge_to_bo(), since: 2)
  holdings.add(forge_to_bo(), since: 3)

  season = each(1..=3)
  expect holdings.is_spent(forge(ann), season) == (season >= 2)
  expect not holdings.is_spent(forge(ann, 2), season)
  expect holdings.owner(forge(ann), season) == ann
  expect holdings.owner(forge(ann, 2), season) == if season >= 2 { bo } else { none }
}
