import ./samples { six }

fn roll_of(statements: [(Node, Int)]) -> Roll<Int> {
  var roll = Roll.new<Int>()
  for (signer, statement) in statements { roll.put(issue_key(signer).sign(statement)) }
  roll
}

const four_agree: List<(Node, Int)> = [
  (:validator(0), 7),
  (:validator(1), 7),
  (:validator(2), 7),
  (:validator(3), 7),
]

test "five validators of six make a certificate" {
  certificate = roll_of(four_agree + [(:validator(5), 7)]).certify(six, 7) else panic("no quorum")
  expect certificate.signers == [0, 1, 2, 3, 5] and certificate.is_valid(six)
}

test "a certificate is for what its signers signed, whoever else signed first or last" {
  dissent: List<(Node, Int)> = [(:validator(4), 8)]
  agreed = four_agree + [(:validator(5), 7)]
  roll = roll_of(each(dissent + agreed, agreed + dissent))
  certificate = roll.certify(six, 7) else panic("no quorum")
  expect certificate.statement.value == 7 and certificate.signers == [0, 1, 2, 3, 5]
}

test "a repeat, another statement, an outsider or a player doesn't make up the fifth" {
  fifth: (Node, Int) =
    each((:validator(3), 7), (:validator(4), 8), (:validator(6), 7), (:player(4), 7))
  expect roll_of(four_agree + [fifth]).certify(six, 7) is none
}

test "a certificate for a smaller committee isn't valid" {
  certificate = roll_of(four_agree).certify(Committee.new(4), 7) else panic("no quorum")
  expect not certificate.is_valid(six)
}
