// A simulated player, who makes random moves and may cheat.
import random
import ./actions { Action, Inputs, Move, PlayerId, Version }
import ./client { Client }
import ./ledger { dealt_forge }
import ./messages { Outbox, Tick }

const shortest_pause = 20
const longest_pause = 60

type Trick =
  | split        // shows conflicting actions to different validators
  | hoard        // gets an action endorsed, hides that, and goes on as if it still had the piece
  | replay       // spends a version that's gone
  | steal        // gives away someone else's piece
  | impersonate  // signs a request in someone else's name

// A cheater's favorite is listed more often.
const tricks: List<Trick> = [:split, :split, :split, :split, :hoard, :replay, :steal, :impersonate]

pub type Player {
  pub client: Client,
  player_count: Size,
  is_cheater: Bool,
  rng: random.Rng,
  next_move_at: Tick = 0,
}

pub fn Player.new(
  take client: Client,
  player_count: Size,
  is_cheater: Bool,
  take rng: random.Rng,
) -> Player {
  require player_count >= 2

  Player { client, player_count, is_cheater, rng }
}

pub fn Player.tick(edit self, now: Tick, edit outbox: Outbox) {
  @client.tick(now, edit outbox)
  if now < @next_move_at { return }

  @next_move_at = now + @rng.between(shortest_pause, longest_pause)
  piece = @rng.choice(@client.idle_pieces()) else return
  if @is_cheater and not piece.piece.is_forge() and @rng.chance(0.8) {
    @cheat(tricks[@rng.below(tricks.size)], piece, now, edit outbox)
  } else {
    @client.submit(@random_action(piece), @client.replica.committee.members, now, edit outbox)
  }
}

fn Player.cheat(edit self, trick: Trick, piece: Version, now: Tick, edit outbox: Outbox) {
  match trick {
    :split => @split(piece, now, edit outbox)
    :hoard => @client.request_once(@random_action(piece), edit outbox)
    :replay => {
      spent = dealt_forge(@client.player)
      if @client.replica.ledger.applied.holder(spent) is none { return }
      @client.request_once(@action(:craft, [spent]), edit outbox)
    }
    :steal | :impersonate => {
      victim = @someone_else()
      loot = @rng.choice(@client.replica.ledger.owned_by(victim)) else return
      theft = if trick is :steal {
        @action(:give(@someone_else()), [loot])
      } else {
        Action { ..@action(:give(@client.player), [loot]), player: victim }
      }

      @client.request_once(theft, edit outbox)
    }
  }
}

fn Player.split(edit self, piece: Version, now: Tick, edit outbox: Outbox) {
  (first, second) = (@random_action(piece), @random_action(piece))
  var members = copy @client.replica.committee.members
  @rng.shuffle(edit members)
  cut = if @rng.chance(0.7) { members.size / 2 } else { @rng.below(members.size) }
  @client.submit(first, members[..cut], now, edit outbox)
  if second != first { @client.submit(second, members[cut..], now, edit outbox) }
}

// Returns a legal action that uses this piece, and perhaps other idle ones. Forges are never given
// away, so that everyone can keep playing.
fn Player.random_action(edit self, piece: Version) -> Action {
  if piece.piece.is_forge() { return @action(:craft, [piece]) }

  others = @client.idle_pieces().filter(other => other != piece and not other.piece.is_forge())
  partners = @rng.sample(others, @rng.between(1, 2))
  if partners.size > 0 and @rng.chance(0.6) { return @action(:combine, [piece] + partners) }

  bundle: Inputs = if @rng.chance(0.3) { [piece] + partners } else { [piece] }
  @action(:give(@someone_else()), bundle)
}

fn Player.action(self, move: Move, take inputs: Inputs) -> Action {
  Action {
    season: @client.replica.season(),
    player: @client.player,
    move,
    inputs: Frozen.of(inputs),
  }
}

fn Player.someone_else(edit self) -> PlayerId {
  (@client.player + @rng.between(1, @player_count - 1)) % @player_count
}
