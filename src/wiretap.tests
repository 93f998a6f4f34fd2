import ./samples { ann, bo, certified, craft, endorsement, everyone, keeping, six }
import ./signatures { Node, issue_key }

fn Wiretap.bound_by(self, action: Action) -> List<ValidatorId> {
  everyone.filter(member => @sightings[action].binds(member))
}

test "an action is only requested if its own player signed it" {
  var wiretap = Wiretap.new(Roster.new(six, liar_seat: none), player_count: 3)
  signer: Node = each(:player(ann), :player(bo), :validator(ann))
  wiretap.observe(:request(issue_key(signer).sign(craft(ann))), 1)
  expect (wiretap.sightings.get(craft(ann))?.is_requested == true) == (signer == :player(ann))
}

test "an action is final from when its fifth validator first endorses it" {
  var wiretap = Wiretap.new(Roster.new(six, liar_seat: none), player_count: 3)
  signers: List<Node> = [
    :validator(0),
    :validator(1),
    :validator(2),
    :validator(3),
    :validator(3),
    :player(4),
    :validator(5),
    :validator(5),
    :validator(4),
  ]

  for now, signer in signers {
    wiretap.observe(:endorsement(issue_key(signer).sign(craft(ann))), now)
    expect wiretap.sightings[craft(ann)].final_at == if now < 6 { none } else { 6 }
  }

  expect not wiretap.sightings[craft(ann)].is_published
  wiretap.observe(:final(certified(craft(ann))), 9)
  expect wiretap.sightings[craft(ann)].is_published
}

test "an endorsement is late once its own season's decision has been sent" {
  var wiretap = Wiretap.new(Roster.new(six, liar_seat: none), player_count: 3)
  (ended, open) = (craft(ann, season: 2), craft(bo, season: 3))
  timely_count = each(0..=6)
  for member in 0..6 {
    if member == timely_count {
      for season in [2, 1] {
        wiretap.observe(:decision(certified(keeping([], season))), member)
      }
    }

    // A repeat isn't a new endorsement, late or not.
    for signer in [member, 0] {
      for action in [ended, open] { wiretap.observe(endorsement(signer, action), member) }
    }

    expect wiretap.sightings[ended].has_quorum() == (member >= 4)
  }

  sighting = wiretap.sightings[ended]
  expect sighting.endorsers.keys() == everyone[..timely_count]
  expect sighting.late_endorsers.keys() == everyone[timely_count..]
  expect sighting.final_at == if timely_count >= 5 { 4 } else { none }
  expect wiretap.sightings[open].final_at == 4
}

test "an endorsement binds an honest seat, and the liar's only once its replacement gives it too" {
  var wiretap = Wiretap.new(Roster.new(six, liar_seat: 5), player_count: 3)
  for member in [0, 5, 5] { wiretap.observe(endorsement(member, craft(ann)), 1) }
  expect wiretap.bound_by(craft(ann)) == [0]

  wiretap.replace_liar()
  expect wiretap.bound_by(craft(ann)) == [0]

  wiretap.observe(endorsement(5, craft(ann)), 2)
  expect wiretap.bound_by(craft(ann)) == [0, 5]
  expect wiretap.sightings[craft(ann)].endorsers.keys() == [0, 5]
}
