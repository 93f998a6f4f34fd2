test "a name reads back as what it names" (id: Size, serial: Size) {
  expect read_player(player(id)) == id
  expect read_piece(piece(PieceId { forge: id, serial })) == PieceId { forge: id, serial }
}

test "validators and versions are numbered from 1" {
  expect read_validator("V1") == 0 and read_validator("V12") == 11
  expect read_version_number("v1") == 1 and read_version_number("v12") == 12
}

test "no other spelling is read" {
  for word in ["", "ann", "ANN", "Anne", "Ann0", "Ann1", "Ann02", "2", "Ann72057594037927936"] {
    expect read_player(word) is none
  }

  for word in ["", "V", "V0", "V01", "V+1", "V-1", "v1", "1", "V99999999999999999999"] {
    expect read_validator(word) is none
  }

  for word in ["", "-", "ann", "ann-", "-1", "Ann-1", "ann-0", "ann-01", "ann1-1", "\u{e9}li-1"] {
    expect read_piece(word) is none
  }

  for word in ["", "v", "v0", "v01", "V1", "1", "v72057594037927937"] {
    expect read_version_number(word) is none
  }
}

test "a craft with the last possible version still has a name" {
  last = Version { piece: PieceId { forge: 0, serial: 0 }, number: 1 << 56 }
  expect action(Action { season: 1, player: 0, move: :craft, inputs: Frozen.of([last]) })
    == "Ann crafts ann-72057594037927936 with ann-forge v72057594037927936"
}

test "validators are listed by number" {
  expect validators([9, 1, 10]) == "V2 V10 V11" and validators([]) == "nobody"
}
