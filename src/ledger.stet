// The rules of the game, and what the final actions have done to the pieces.
import ./actions { Action, ActionSet, PieceId, PlayerId, Version }

// A crafted piece has strength 1, and combining adds strengths. A forge has none.
pub data Piece { owner: PlayerId, strength: Size }

pub type Refusal =
  | consumed          // A final action has consumed an input.
  | unknown(Version)  // This ledger hasn't seen the action that makes the input, if there is one.
  | not_owner
  | illegal_move

pub type Ledger {
  player_count: Size,
  pub readonly pieces: Map<Version, Piece>,  // only the versions that haven't been consumed
  pub readonly applied: ActionSet,
}
  // A version that has been consumed stays consumed by the same action.
  claim every method {
    every version: Version {
      if (old @applied).holder(version) is some(action) { @applied.holder(version) == action }
    }
  }

// Returns the first version of the forge that a player is dealt.
pub fn dealt_forge(player: PlayerId) -> Version {
  Version { piece: PieceId { forge: player, serial: 0 }, number: 1 }
}

pub fn Ledger.new(player_count: Size) -> Ledger {
  var pieces = Map<Version, Piece>()
  for owner in 0..player_count { pieces[dealt_forge(owner)] = Piece { owner, strength: 0 } }
  Ledger { player_count, pieces, applied: ActionSet.new() }
}

// True if the version is the player's own, and no action here has consumed it.
pub spec fn Ledger.is_held_by(self, version: Version, player: PlayerId) -> Bool {
  @applied.holder(version) is none and @pieces.get(version) is some(piece) and piece.owner == player
}

// Returns why the action can't be taken now, or none if it can.
pub fn Ledger.refusal(self, action: Action) -> Refusal? {
  claim (result is none)
    == (is_legal(action, @player_count)
      and every input in action.inputs { @is_held_by(input, action.player) })

  if not is_legal(action, @player_count) { return :illegal_move }
  for input in action.inputs {
    if @applied.holder(input) is not none { return :consumed }
    piece = @pieces.get(input) else return :unknown(input)
    if piece.owner != action.player { return :not_owner }
  }

  none
}

// Whether the move makes sense for these inputs, whoever owns them.
fn is_legal(action: Action, player_count: Size) -> Bool {
  inputs = action.inputs

  // Combining a piece with itself would double its strength.
  has_repeats = any i in 0..inputs.size {
    any j in 0..i { inputs[i].piece == inputs[j].piece }
  }

  not has_repeats and match action.move {
    :craft => inputs.size == 1 and inputs[0].piece.is_forge()
    :combine => inputs.size >= 2 and not inputs.any(input => input.piece.is_forge())
    :give(to) => to < player_count and to != action.player
  }
}

// Returns the versions that an action makes.
pub fn outputs(action: Action) -> List<Version> {
  first = action.inputs[0]
  match action.move {
    :craft => {
      crafted = PieceId { forge: first.piece.forge, serial: first.number }
      [first.next(), Version { piece: crafted, number: 1 }]
    }
    :combine => [first.next()]
    :give(_) => action.inputs.map(input => input.next())
  }
}

// Consumes the action's inputs and makes its outputs.
pub fn Ledger.apply(edit self, action: Action) {
  claim fails == ((old self).refusal(action) is not none)

  // An action consumes all of its inputs or none, and never anything else.
  claim if fails { identical(self, old self) }
  claim every version: Version {
    if succeeds and action.inputs.has(version) {
      @applied.holder(version) == action
    } else {
      @applied.holder(version) == (old @applied).holder(version)
    }
  }

  // Only its owner can consume a version, and only once.
  claim if succeeds {
    every input in action.inputs { (old self).is_held_by(input, action.player) }
  }

  if @refusal(action) is some(refusal) { fail refusal }

  consumed = action.inputs.map(input => @pieces[input])
  made: List<Piece> = match action.move {
    :craft => [consumed[0], Piece { owner: action.player, strength: 1 }]
    :combine => [Piece { owner: action.player, strength: consumed.sum(piece => piece.strength) }]
    :give(to) => consumed.map(piece => Piece { ..piece, owner: to })
  }

  _ = @applied.add(action)
  for input in action.inputs { @pieces.swap_remove(input) }
  for at, output in outputs(action) { @pieces[output] = made[at] }
}

// Returns the current versions of a player's pieces.
pub fn Ledger.owned_by(self, player: PlayerId) -> List<Version> {
  @pieces.filter_map((version, piece) => if piece.owner == player { version } else { none })
}
