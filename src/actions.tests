type Serial = Int where 1 <= it <= 4
type Serials = List<Serial> where 1 <= it.size <= 3

fn version_of(serial: Size) -> Version {
  Version { piece: PieceId { forge: 0, serial }, number: 1 }
}

fn gift(serials: [Size], to: PlayerId) -> Action {
  Action {
    season: 1,
    player: 0,
    move: :give(to),
    inputs: serials.map(serial => version_of(serial)),
  }
}

test "an action that loses one of its pieces takes none of the others" {
  var set = ActionSet.new()
  expect set.add(gift([2], 1))
  expect not set.add(gift([1, 2, 3], 1))
  expect set.holder(version_of(1)) is none and set.holder(version_of(3)) is none
  expect set.list() == [gift([2], 1)]
}

test "a set agrees with a plain list" (gifts: List<(Serials, Bool)>) {
  var set = ActionSet.new(), model = List<Action>()
  for (serials, is_for_bo) in gifts {
    action = gift(serials.map(serial => Size(serial)), if is_for_bo { 1 } else { 2 })
    is_free = model.all(other => not other.inputs.any(input => action.inputs.has(input)))
    if is_free { model.push(action) }
    expect set.add(action) == model.has(action)
    expect set.list() == model
  }
}
