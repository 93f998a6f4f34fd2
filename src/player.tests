import ./messages { resend_interval }
import ./samples { ann, bo, certified, craft, cy, keeping, six }
import ./signatures { Signed, issue_key }

// Ann, when everyone has crafted a piece in season 1 and nothing has happened since.
fn ann_in(season: Size) -> Client {
  var client = Client.new(issue_key(:player(ann)), six, 3)
  var outbox = Outbox.new(:player(ann))
  for ended in 1..season {
    kept: List<Action> = if ended == 1 { [craft(ann), craft(bo), craft(cy)] } else { [] }
    client.receive(:validator(0), :decision(certified(keeping(kept, ended))), edit outbox)
  }

  client
}

// Tells which trick a player's first move is, from what she sends.
fn trick_in(outbox: Outbox, player: Player) -> Trick? {
  var requests = List<Signed<Action>>()
  for envelope in outbox.envelopes {
    if envelope.message is :request(request) { requests.push(request) }
  }

  action = requests[0].statement.value
  expect action.season == player.client.replica.season()
  if requests[0].signer != :player(action.player) { return :impersonate }
  if requests.any(request => request.statement.value != action) { return :split }
  match player.client.replica.ledger.refusal(action) {
    some(:consumed(_)) => :replay
    some(:not_owner(_, _)) => :steal
    some(_) => panic("a simulated player's moves are legal")
    none => if player.client.idle_pieces().has(action.inputs[0]) { :hoard } else { none }
  }
}

test "a cheater plays every trick however late the season, and an honest player none" {
  client = ann_in(each(2, 9))
  is_cheater = each(true, false)
  var seen = Set<Trick>()
  for seed in 0..200 {
    var player = Player.new(client, 3, is_cheater, random.new(seed))
    var outbox = Outbox.new(:player(ann))
    player.tick(1, edit outbox)

    // A split may go to nobody at first, so wait for the client to repeat it.
    player.client.tick(1 + resend_interval, edit outbox)
    if trick_in(outbox, player) is some(trick) { seen.add(trick) }
  }

  expect seen.size == if is_cheater { Trick.all.size } else { 0 }
}
