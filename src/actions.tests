import ./samples { ann, bo, cy, give, piece }

test "an action that loses one of its pieces takes none of the others" {
  var set = ActionSet.new()
  expect set.add(give(ann, [piece(ann, 2)], bo))
  expect not set.add(give(ann, [piece(ann, 1), piece(ann, 2), piece(ann, 3)], bo))
  expect set.holder(piece(ann, 1)) is none and set.holder(piece(ann, 3)) is none
  expect set.list() == [give(ann, [piece(ann, 2)], bo)]
}

type Serial = Int where 1 <= it <= 4
type Serials = List<Serial> where 1 <= it.size <= 3

test "a set agrees with a plain list" (gifts: List<(Serials, Bool)>) {
  var set = ActionSet.new(), model = List<Action>()
  for (serials, is_for_bo) in gifts {
    action = give(ann, serials.map(serial => piece(ann, serial)), if is_for_bo { bo } else { cy })
    is_free = model.all(other => not other.inputs.any(input => action.inputs.has(input)))
    if is_free { model.push(action) }
    expect set.add(action) == model.has(action)
    expect set.list() == model
  }
}
