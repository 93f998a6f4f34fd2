import ./freezes { Freeze }
import ./samples { ann, bo, craft, cy, everyone, forge, forge_to_bo, forge_to_cy, give, piece }

fn Stage.show(
  edit self,
  line: Size,
  action: Action,
  members: [ValidatorId],
  is_hidden: Bool = false,
) -> Outcome {
  Action { player, move, inputs, .. } = action
  @request(line, Request { player, move, inputs, shown_to: Set.of(members), is_hidden })
}

// The validators that have applied the action.
fn Stage.knowers(self, action: Action) -> List<ValidatorId> {
  everyone.filter(member => @seats[member].validator.replica.ledger.applied.has(action))
}

test "repeats add up to a quorum, and then the certificate goes to everyone" {
  var stage = Stage.new(Cast {})
  for member in 0..5 {
    expect stage.knowers(forge_to_bo()) == []
    outcome = stage.show(10 + member, forge_to_bo(), [0, member])
    expect outcome.endorsers == everyone[..member + 1] and outcome.is_final == (member == 4)
    expect outcome.reasons == []
  }

  expect stage.knowers(forge_to_bo()) == everyone
    and stage.wiretap.sightings[forge_to_bo()].final_at == 14
  expect stage.show(15, forge_to_bo(), everyone).reasons == [(5, :refused(:consumed(forge(ann))))]
}

test "a hidden certificate goes nowhere until a later line sends it" {
  var stage = Stage.new(Cast {})
  expect stage.show(1, craft(ann), everyone, is_hidden: true).is_final
  expect stage.show(2, craft(ann, 2), [3]).reasons == [(3, :refused(:unknown(forge(ann, 2))))]
  expect stage.knowers(craft(ann)) == []

  _ = stage.show(3, craft(ann), [0])
  expect stage.show(4, craft(ann, 2), everyone).is_final
}

test "a rival is known by its first line, and is the reason even if this request wins" {
  var stage = Stage.new(Cast {})
  stage.cut(0)
  expect stage.show(2, forge_to_bo(), [0]).reasons == [(0, :cut_off)]
  stage.join(0)
  _ = stage.show(4, forge_to_bo(), [0])

  outcome = stage.show(5, forge_to_cy(), everyone)
  expect outcome.is_final and outcome.reasons == [(0, :rival(2))] and outcome.frozen == []
}

test "a split freezes a piece, but a cut validator could still help" {
  var stage = Stage.new(Cast {})
  for member in [3, 4, 5] { stage.cut(member) }
  expect stage.show(1, forge_to_bo(), [0, 1]).frozen == []
  expect stage.show(2, forge_to_cy(), everyone).frozen == []

  stage.join(3)
  expect stage.show(3, forge_to_cy(), everyone).frozen == [forge(ann)]

  twice = give(bo, [forge(bo), forge(ann), forge(ann)], cy)
  expect stage.show(4, twice, everyone).frozen == [forge(ann)]
}

test "a certificate that's sent while everyone is cut reaches each one as it joins" {
  var stage = Stage.new(Cast {})
  _ = stage.show(1, forge_to_bo(), everyone[..5], is_hidden: true)
  for member in everyone { stage.cut(member) }
  outcome = stage.show(2, forge_to_bo(), everyone)
  expect outcome.is_final and outcome.reasons == [(5, :cut_off)]

  for member in everyone {
    expect stage.knowers(forge_to_bo()) == everyone[..member]
    stage.join(member)
  }
}

test "a hidden final action is kept, whoever lies and whoever is cut" {
  liar: ValidatorId = each(0..6)
  absent: ValidatorId = each(0..6)
  var stage = Stage.new(Cast { liar })
  expect stage.show(1, forge_to_bo(), everyone[..5], is_hidden: true).is_final
  expect not stage.show(2, forge_to_cy(), everyone).is_final

  stage.cut(absent)
  present = everyone.filter(member => member != absent)
  closing = stage.close() else panic("five are enough")
  expect closing.verdicts.map(verdict => (verdict.line, verdict.is_kept)) == [(1, true), (2, false)]
  expect closing.verdicts[0].left_out_by == present.filter(member => member == liar or member == 5)
  expect stage.knowers(forge_to_bo()) == present

  stage.join(absent)
  expect stage.knowers(forge_to_bo()) == everyone and stage.season() == 2
}

test "a close uses every connected report, so one more can drop a request" {
  var stage = Stage.new(Cast {})
  _ = stage.show(1, forge_to_bo(), [0, 1, 2])
  is_cut = each(false, true)
  if is_cut { stage.cut(5) }
  expect stage.close()?.verdicts
    == [Verdict { line: 1, is_kept: is_cut, left_out_by: if is_cut { [3, 4] } else { [3, 4, 5] } }]
}

test "with too few connected, the season stays open" {
  var stage = Stage.new(Cast {})
  for member in [0, 1] { stage.cut(member) }
  _ = stage.show(1, forge_to_bo(), everyone)
  expect stage.close() is none

  stage.join(0)
  expect stage.show(2, forge_to_bo(), everyone).is_final
  expect stage.close()
    == Closing { season: 1, verdicts: [Verdict { line: 1, is_kept: true, left_out_by: [] }] }
}

test "seasons close past several cut leaders, who catch up on all of them" {
  var stage = Stage.new(Cast { validators: 11, liar: 4 })
  for member in [2, 3] { stage.cut(member) }
  for season in 1..=12 {
    expect stage.show(season, craft(ann, number: season), stage.committee.members).is_final
    expect stage.close()?.season == season
  }

  for member in [2, 3] { stage.join(member) }
  expect stage.show(13, craft(ann, 13), [2, 3]).endorsers == [2, 3]
}

test "a replacement is connected, and has the checkpoints and sent certificates but no hidden one" {
  var stage = Stage.new(Cast { liar: each(0, 3) })
  if each(false, true) { stage.cut(3) }
  _ = stage.show(1, craft(ann), everyone, is_hidden: true)
  _ = stage.close()
  _ = stage.show(3, craft(ann, 2), everyone)
  expect stage.show(4, craft(ann, 3), everyone, is_hidden: true).is_final

  stage.replace(3)
  expect stage.seats[3].validator.replica.ledger.applied.list()
    == [craft(ann), craft(ann, 2, season: 2)]
  expect stage.show(6, craft(ann, 4), [3]).reasons == [(3, :refused(:unknown(forge(ann, 4))))]
  expect stage.show(7, craft(bo), [3]).endorsers == [3]
}

test "a final action has no final rival and is kept, whoever lies and whoever is replaced" {
  var stage = Stage.new(Cast { liar: each(0..6) })
  expect stage.show(1, forge_to_bo(), everyone[..5], is_hidden: each(false, true)).is_final
  for member in 0..each(1..=6) { stage.replace(member) }

  expect not stage.show(2, forge_to_cy(), everyone).is_final
  expect stage.close()?.verdicts.map(verdict => verdict.is_kept) == [true, false]
}

test "an honest validator's endorsements bind its replacement until the season closes" {
  var stage = Stage.new(Cast {})
  _ = stage.show(1, forge_to_bo(), [0])
  if each(false, true) { stage.cut(0) }
  for _ in 0..each(1, 2) { stage.replace(0) }
  expect stage.show(2, forge_to_cy(), [0]).reasons == [(0, :rival(1))]
  expect stage.close()?.verdicts.map(verdict => copy verdict.left_out_by)
    == [[1, 2, 3, 4, 5], everyone]
  expect stage.show(3, forge_to_cy(), [0]).endorsers == [0]
}

test "a replacement isn't bound by a season that closed while the old one was cut" {
  var stage = Stage.new(Cast {})
  _ = stage.show(1, forge_to_bo(), [0])
  stage.cut(0)
  _ = stage.close()
  stage.replace(0)
  expect stage.show(2, forge_to_cy(), [0]).endorsers == [0]
}

test "a replaced liar's endorsement counts once toward a quorum" {
  var stage = Stage.new(Cast { liar: 0 })
  _ = stage.show(1, forge_to_bo(), [0, 1, 2, 3])
  for _ in 0..each(1, 2) { stage.replace(0) }
  if each(false, true) { expect not stage.show(2, forge_to_bo(), [0]).is_final }

  expect stage.show(3, forge_to_bo(), [4]).endorsers == [0, 1, 2, 3, 4]
  expect stage.knowers(forge_to_bo()) == everyone
}

test "the liar's replacement answers and reports by its own record" {
  var stage = Stage.new(Cast { liar: 0 })
  _ = stage.show(1, forge_to_bo(), [0])
  stage.replace(0)

  expect stage.show(2, forge_to_cy(), [0]).endorsers == [0]
  expect stage.show(3, craft(ann), [0]).reasons == [(0, :rival(2))]
  expect stage.show(4, give(bo, [forge(cy)], ann), [0]).endorsers == []
  expect stage.close()?.verdicts.map(verdict => verdict.left_out_by.has(0))
    == [true, false, true, true]
  expect stage.record().evidence().endings.size == 6
}

test "replacing the liar thaws a piece, but an earlier season's freeze stays listed" {
  var stage = Stage.new(Cast { liar: 5 })
  for season in 1..=3 {
    _ = stage.show(1, forge_to_bo(), [0, 1])
    expect stage.show(2, forge_to_cy(), [2, 5]).frozen == [forge(ann)]
    if season == 2 {
      stage.replace(5)
      expect stage.show(3, forge_to_cy(), [2]).frozen == []
    }

    _ = stage.close()
  }

  expect stage.record().freezes().map(freeze => freeze.season) == [1, 3]
}

test "the liar's seat isn't counted twice, as an endorser and as free" {
  var stage = Stage.new(Cast { liar: 5 })
  _ = stage.show(1, forge_to_bo(), [0, 1, 5])
  stage.replace(5)
  expect stage.show(2, forge_to_cy(), [2, 3]).frozen == [forge(ann)]
}

test "a replaced liar's endorsement freezes nothing until its replacement gives it too" {
  var stage = Stage.new(Cast { liar: 5 })
  theft = give(bo, [forge(ann)], cy)
  for action in [theft, forge_to_cy()] { _ = stage.show(1, action, [5]) }
  stage.replace(5)
  _ = stage.show(2, forge_to_bo(), [0, 1])
  expect stage.show(3, forge_to_cy(), [2]).frozen == []
  expect stage.show(4, forge_to_cy(), [5]).frozen == [forge(ann)]

  _ = stage.close()
  expect stage.record().freezes()
    == [Freeze { season: 1, requests: [forge_to_cy(), forge_to_bo()], versions: [forge(ann)] }]
}

test "a replaced liar's endorsement keeps a version unfrozen, even if its seat backs a rival" {
  var stage = Stage.new(Cast { liar: 5 })
  _ = stage.show(1, craft(ann), everyone)
  gift = give(ann, [piece(ann, 1)], bo)
  _ = stage.show(2, gift, [5])
  stage.replace(5)
  _ = stage.show(4, craft(ann, 2), [1, 2, 3, 4])
  both = give(ann, [piece(ann, 1), forge(ann, 2)], cy)
  expect stage.show(5, both, [0, 5]).frozen == [forge(ann, 2)]
  expect stage.show(6, gift, [1, 2, 3, 4]).is_final
}

// Only the liar endorses Ann's gift of a version that Bo may be about to get.
test "a long shot is judged by what was final as its season ended, and not by the checkpoint" {
  var stage = Stage.new(Cast { liar: 5 })
  for number in 1..=2 { _ = stage.show(number, craft(ann, number), everyone) }
  _ = stage.show(3, give(ann, [piece(ann, 1), piece(ann, 2, 2)], cy), [5])
  _ = stage.show(4, give(ann, [piece(ann, 1), piece(ann, 2)], cy), [0])

  is_final = each(false, true)
  audience = if is_final { everyone[1..] } else { everyone[1..5] }
  _ = stage.show(5, give(ann, [piece(ann, 2)], bo), audience, is_hidden: true)
  expect stage.close()?.verdicts.last()?.is_kept == true
  expect stage.record().freezes().any(freeze => freeze.versions.has(piece(ann, 1))) == is_final
}
