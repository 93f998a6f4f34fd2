// The rules of the game, and what the final actions have done to the pieces.
import ./actions { Action, ActionSet, PieceId, PlayerId, Version }

// A crafted piece has strength 1, and combining adds strengths. A forge has none.
pub data Piece { owner: PlayerId, strength: Size }

pub type Refusal =
  | consumed(Version)  // A final action has consumed this input.
  | unknown(Version)   // This ledger hasn't seen the action that makes the input, if there is one.
  | not_owner(input: Version, owner: PlayerId)
  | illegal_move

pub type Ledger {
  player_count: Size,
  pub readonly pieces: Map<Version, Piece>,  // only the versions that haven't been consumed
  pub readonly applied: ActionSet,
}
  // A version is only ever consumed by its owner, and then it's out of play.
  claim every version: Version {
    if @applied.holder(version) is some(action) {
      @owner_of(version) == action.player and not @pieces.has(version)
    }
  }
  // Any other is in play just if it was dealt or made, and belongs to the player who got it.
  claim every version: Version {
    if @applied.holder(version) is none { @pieces.get(version)?.owner == @owner_of(version) }
  }
  // A version that has been consumed stays consumed by the same action.
  claim every method {
    every version: Version {
      if (old @applied).holder(version) is some(action) { @applied.holder(version) == action }
    }
  }

// The version that has to be consumed to make this one. There's only one, which is why no version
// is ever made twice.
pub spec fn source_of(version: Version) -> Version? {
  if version.number > 1 { return Version { ..version, number: version.number - 1 } }
  if version.number == 0 or version.piece.is_forge() { return none }
  Version { piece: PieceId { ..version.piece, serial: 0 }, number: version.piece.serial }
}

// Crafting makes a new piece and the forge's next version, combining makes the first piece's next
// version, and a gift makes the next version of every piece in it.
pub spec fn makes(action: Action, version: Version) -> Bool {
  source_of(version) is some(source) and match action.move {
    :craft => source == action.inputs[0]
    :combine => source == action.inputs[0] and source.piece == version.piece
    :give(_) => action.inputs.has(source) and source.piece == version.piece
  }
}

// The player who gets what the action makes.
pub spec fn recipient(action: Action) -> PlayerId {
  if action.move is :give(to) { to } else { action.player }
}

// Who was dealt this version, or got it from an applied action. It doesn't look at `pieces`.
pub spec fn Ledger.owner_of(self, version: Version) -> PlayerId? {
  if source_of(version) is some(source) {
    if @applied.holder(source) is some(action) and makes(action, version) {
      return recipient(action)
    }
  } else if version.number == 1 and version.piece.forge < @player_count {
    return version.piece.forge
  }

  none
}

// Returns the first version of the forge that a player is dealt.
pub fn dealt_forge(player: PlayerId) -> Version {
  Version { piece: PieceId { forge: player, serial: 0 }, number: 1 }
}

pub fn Ledger.new(player_count: Size) -> Ledger {
  claim every action: Action { not result.applied.has(action) }
  claim every player in 0..player_count {
    result.pieces.get(dealt_forge(player)) == Piece { owner: player, strength: 0 }
  }

  var pieces = Map<Version, Piece>()
  for owner in 0..player_count {
    invariant every version: Version {
      if version.number == 1 and version.piece.is_forge() and version.piece.forge < owner {
        pieces.get(version) == Piece { owner: version.piece.forge, strength: 0 }
      } else {
        not pieces.has(version)
      }
    }

    pieces[dealt_forge(owner)] = Piece { owner, strength: 0 }
  }

  Ledger { player_count, pieces, applied: ActionSet.new() }
}

// True if the version is the player's own, and no action here has consumed it.
pub spec fn Ledger.is_held_by(self, version: Version, player: PlayerId) -> Bool {
  @applied.holder(version) is none and @pieces.get(version) is some(piece) and piece.owner == player
}

// Returns why the action can't be taken now, or none if it can. It names the first wrong input.
pub fn Ledger.refusal(self, action: Action) -> Refusal? {
  claim (result is none)
    == (is_legal(action, @player_count)
      and every input in action.inputs { @is_held_by(input, action.player) })

  if not is_legal(action, @player_count) { return :illegal_move }
  for input in action.inputs {
    if @applied.holder(input) is not none { return :consumed(input) }
    piece = @pieces.get(input) else return :unknown(input)
    if piece.owner != action.player { return :not_owner(input, piece.owner) }
  }

  none
}

// Whether the move makes sense for these inputs, whoever owns them.
pub fn is_legal(action: Action, player_count: Size) -> Bool {
  inputs = action.inputs

  // Combining a piece with itself would double its strength.
  has_repeats = any i in 0..inputs.size {
    any j in 0..i { inputs[i].piece == inputs[j].piece }
  }

  not has_repeats and match action.move {
    :craft => inputs.size == 1 and inputs[0].piece.is_forge()
    :combine => inputs.size >= 2 and not inputs.any(input => input.piece.is_forge())
    :give(to) => to < player_count and to != action.player
  }
}

// Returns the versions that an action makes.
pub fn outputs(action: Action) -> List<Version> {
  // The audit and the printed histories rely on this too.
  claim every player_count: Size {
    if is_legal(action, player_count) and every input in action.inputs { input.number > 0 } {
      every version: Version { result.has(version) == makes(action, version) }
    }
  }

  first = action.inputs[0]
  match action.move {
    :craft => [first.next(), Version { piece: first.crafted_piece(), number: 1 }]
    :combine => [first.next()]
    :give(_) => action.inputs.map(input => input.next())
  }
}

// A crafted piece has strength 1, combining adds strengths, and nothing else changes one.
spec fn Ledger.strength_made(self, action: Action, output: Version) -> Int {
  if output.number <= 1 { return 1 }
  if action.move is :combine { return action.inputs.sum(input => @strength_of(input)) }
  @strength_of(Version { ..output, number: output.number - 1 })
}

spec fn Ledger.strength_of(self, version: Version) -> Int { @pieces.get(version)?.strength else 0 }

// Consumes the action's inputs and makes its outputs.
pub fn Ledger.apply(edit self, action: Action) {
  claim fails == ((old self).refusal(action) is not none)

  // An action consumes all of its inputs or none, and never anything else.
  claim if fails { identical(self, old self) }
  claim every version: Version {
    if succeeds and action.inputs.has(version) {
      @applied.holder(version) == action
    } else {
      @applied.holder(version) == (old @applied).holder(version)
    }
  }

  // No action names a piece twice, which would use one version twice over.
  claim if succeeds {
    every i in 0..action.inputs.size {
      every j in 0..i { action.inputs[i].piece != action.inputs[j].piece }
    }
  }

  // Only its owner can consume a version, and only once.
  claim if succeeds {
    every input in action.inputs { (old self).is_held_by(input, action.player) }
  }

  // The inputs leave play. The outputs are new, and go to the right player. The rest stay as they
  // are.
  claim if succeeds {
    every version: Version {
      if action.inputs.has(version) {
        not @pieces.has(version)
      } else if makes(action, version) {
        (old self).owner_of(version) is none and @pieces.get(version)?.owner == recipient(action)
      } else {
        @pieces.get(version) == (old @pieces).get(version)
      }
    }
  }

  // Each output has the strength that the rules give it.
  claim if succeeds {
    every version: Version {
      if makes(action, version) {
        @pieces.get(version)?.strength == (old self).strength_made(action, version)
      }
    }
  }

  if @refusal(action) is some(refusal) { fail refusal }

  consumed = action.inputs.map(input => @pieces[input])
  made: List<Piece> = match action.move {
    :craft => [consumed[0], Piece { owner: action.player, strength: 1 }]
    :combine => [Piece { owner: action.player, strength: consumed.sum(piece => piece.strength) }]
    :give(to) => consumed.map(piece => Piece { ..piece, owner: to })
  }

  _ = @applied.add(action)
  for at, input in action.inputs {
    invariant every version: Version {
      if action.inputs[..at].has(version) {
        not @pieces.has(version)
      } else {
        @pieces.get(version) == (old @pieces).get(version)
      }
    }

    @pieces.swap_remove(input)
  }

  versions = outputs(action)
  spec left = @pieces
  prove every version: Version { versions.has(version) == makes(action, version) }
  prove every version in versions { (old self).owner_of(version) is none }
  prove every at, version in versions {
    made[at].owner == recipient(action)
      and made[at].strength == (old self).strength_made(action, version)
  }

  for at, output in versions {
    invariant every version: Version {
      if versions[..at].has(version) {
        @pieces.get(version) is some(piece)
          and piece.owner == recipient(action)
          and piece.strength == (old self).strength_made(action, version)
      } else {
        @pieces.get(version) == left.get(version)
      }
    }

    @pieces[output] = made[at]
  }
}

// Returns the current versions of a player's pieces.
pub fn Ledger.owned_by(self, player: PlayerId) -> List<Version> {
  claim every version: Version { result.has(version) == @is_held_by(version, player) }

  @pieces.filter_map((version, piece) => if piece.owner == player { version } else { none })
}
