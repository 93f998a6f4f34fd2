import ./samples { ann, bo, certified, craft }
import ./signatures { Node, issue_key }

test "an action is only requested if its own player signed it" {
  var wiretap = Wiretap.new(5)
  signer: Node = each(:player(ann), :player(bo), :validator(ann))
  wiretap.observe(:request(issue_key(signer).sign(craft(ann))), 1)
  expect (wiretap.sightings.get(craft(ann))?.is_requested == true) == (signer == :player(ann))
}

test "an action is final from when its fifth validator first endorses it" {
  var wiretap = Wiretap.new(5)
  signers: List<Node> = [
    :validator(0),
    :validator(1),
    :validator(2),
    :validator(3),
    :validator(3),
    :player(4),
    :validator(5),
    :validator(5),
    :validator(4),
  ]

  for now, signer in signers {
    wiretap.observe(:endorsement(issue_key(signer).sign(craft(ann))), now)
    expect wiretap.sightings[craft(ann)].final_at == if now < 6 { none } else { 6 }
  }

  expect not wiretap.sightings[craft(ann)].is_published
  wiretap.observe(:final(certified(craft(ann))), 9)
  expect wiretap.sightings[craft(ann)].is_published
}
