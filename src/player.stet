// A simulated player, who makes random moves.
import random
import ./actions { Action, Inputs, Move, PlayerId, Version }
import ./client { Client }
import ./messages { Outbox, Tick }

const shortest_pause = 20
const longest_pause = 60

pub type Player { pub client: Client, player_count: Size, rng: random.Rng, next_move_at: Tick = 0 }

pub fn Player.new(take client: Client, player_count: Size, take rng: random.Rng) -> Player {
  require player_count >= 2

  Player { client, player_count, rng }
}

pub fn Player.tick(edit self, now: Tick, edit outbox: Outbox) {
  @client.tick(now, edit outbox)
  if now < @next_move_at { return }

  @next_move_at = now + @rng.between(shortest_pause, longest_pause)
  piece = @rng.choice(@client.idle_pieces()) else return
  @client.submit(@random_action(piece), @client.replica.committee.members, now, edit outbox)
}

// Returns a legal action that uses this piece, and perhaps other idle ones. Forges are never given
// away, so that everyone can keep playing.
fn Player.random_action(edit self, piece: Version) -> Action {
  if piece.piece.is_forge() { return @action(:craft, [piece]) }

  others = @client.idle_pieces().filter(other => other != piece and not other.piece.is_forge())
  partners = @rng.sample(others, @rng.between(1, 2))
  if partners.size > 0 and @rng.chance(0.6) { return @action(:combine, [piece] + partners) }

  bundle: Inputs = if @rng.chance(0.3) { [piece] + partners } else { [piece] }
  @action(:give(@someone_else()), bundle)
}

fn Player.action(self, move: Move, take inputs: Inputs) -> Action {
  Action { season: @client.replica.season(), player: @client.player, move, inputs }
}

fn Player.someone_else(edit self) -> PlayerId {
  (@client.player + @rng.between(1, @player_count - 1)) % @player_count
}
