import ./samples { MoveKind, ann, bo, combine, craft, cy, forge, give, piece }

// Ann has crafted pieces 1 and 2, and Bo has crafted his piece 1.
fn after_crafting() -> Ledger {
  var ledger = Ledger.new(3)
  for action in [craft(ann), craft(ann, 2), craft(bo)] { ledger.apply(action) }
  ledger
}

test "pieces are crafted, combined and given away" {
  var ledger = after_crafting()
  ledger.apply(combine(ann, [piece(ann, 2), piece(ann, 1)]))
  ledger.apply(give(ann, [piece(ann, 2, 2), forge(ann, 3)], cy))
  expect ledger.pieces == Map.of_pairs([
    (forge(ann, 4), Piece { owner: cy, strength: 0 }),
    (piece(ann, 2, 3), Piece { owner: cy, strength: 2 }),
    (forge(bo, 2), Piece { owner: bo, strength: 0 }),
    (piece(bo, 1), Piece { owner: bo, strength: 1 }),
    (forge(cy), Piece { owner: cy, strength: 0 }),
  ])
}

test "each kind of bad action is refused" {
  ledger = after_crafting()
  expect ledger.refusal(craft(ann)) == :consumed(forge(ann))
  expect ledger.refusal(craft(ann, 9)) == :unknown(forge(ann, 9))
  expect ledger.refusal(combine(ann, [piece(ann, 1), piece(bo, 1)])) == :not_owner(piece(bo, 1), bo)
  illegal = each(
    combine(ann, [piece(ann, 1)]),
    combine(ann, [piece(ann, 1), piece(ann, 1)]),
    combine(ann, [piece(ann, 1), forge(ann, 3)]),
    give(ann, [piece(ann, 1), piece(ann, 2), piece(ann, 1)], bo),
    give(ann, [piece(ann, 1)], ann),
    give(ann, [piece(ann, 1)], 3),
    Action { ..craft(ann), inputs: Frozen.of([piece(ann, 1)]) },
    Action { ..craft(ann), inputs: Frozen.of([forge(ann, 3), piece(ann, 1)]) },
  )

  expect ledger.refusal(illegal) == :illegal_move
}

test "a refusal names the first input that's wrong" {
  ledger = after_crafting()
  (fine, spent, unknown, taken) = (piece(ann, 1), forge(ann), piece(ann, 9), piece(bo, 1))
  expect ledger.refusal(give(ann, [fine, spent, unknown, taken], cy)) == :consumed(spent)
  expect ledger.refusal(give(ann, [fine, unknown, taken, spent], cy)) == :unknown(unknown)
  expect ledger.refusal(give(ann, [fine, taken, spent, unknown], cy)) == :not_owner(taken, bo)
}

type AnnOrBo = Int where 0 <= it <= 1
type Picks = List<u8> where 1 <= it.size <= 3

// Each step picks its inputs from the latest few versions, whether or not they've been consumed.
test "only crafting adds strength, and nothing else is lost" (
  steps: List<(AnnOrBo, MoveKind, Picks)>,
) {
  var ledger = after_crafting(), crafted = 3
  var versions = ledger.pieces.keys()
  for (player, kind, picks) in steps {
    recent = versions.last_items(8)
    inputs = picks.map(pick => recent[pick % recent.size])
    action = Action { season: 1, player, move: kind.move(1 - player), inputs: Frozen.of(inputs) }
    ledger.apply(action) catch _ { continue }

    if kind is :craft { crafted += 1 }
    expect not outputs(action).any(output => versions.has(output))
    expect not inputs.any(input => ledger.pieces.has(input))
    expect ledger.pieces.values().sum(held => held.strength) == crafted
    expect ledger.pieces.count((version, _) => version.piece.is_forge()) == 3
    versions.extend(outputs(action))
  }
}
