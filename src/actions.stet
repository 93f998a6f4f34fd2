// Pieces, their versions, and the actions that players take on them.

// Players are numbered from 0.
pub type PlayerId = Size

pub type PlayerCount = Int
  where it >= 2 and Size.of(it) is not none, "must be at least 2, and not too large"

// Each player is dealt a forge, which has serial 0. A crafted piece takes its serial from the
// version of the forge that made it, so new pieces get unique names with no shared counter.
pub data PieceId { forge: PlayerId, serial: Size }

pub fn PieceId.is_forge(self) -> Bool { @serial == 0 }

// One state of a piece. Versions are numbered from 1, and an action consumes those that it names.
pub data Version { piece: PieceId, number: Size }

pub fn Version.next(self) -> Version { Version { piece: @piece, number: @number + 1 } }

// The piece that's made by crafting with this version of a forge.
pub fn Version.crafted_piece(self) -> PieceId { PieceId { forge: @piece.forge, serial: @number } }

pub type Move =
  | craft           // A forge makes a new piece.
  | combine         // The first piece absorbs the others.
  | give(PlayerId)  // The pieces pass to another player.

pub type Inputs = List<Version> where it.size > 0

// An action is only good for its own season. Otherwise a liar could replay a request that a
// checkpoint dropped, and freeze the same piece again.
//
// It may have thousands of inputs and be stored under each, so its copies share the list.
pub data Action { season: Size, player: PlayerId, move: Move, inputs: Frozen<Inputs> }

// True if these actions want the same version of a piece.
pub spec fn overlap(a: Action, b: Action) -> Bool {
  any input in a.inputs { b.inputs.has(input) }
}

pub spec fn conflict(a: Action, b: Action) -> Bool { a != b and overlap(a, b) }

// Actions of which no two conflict. A validator's endorsements are one such set, and the final
// actions in a ledger are another.
pub type ActionSet { holders: Map<Version, Action> = Map() }
  // An action holds all of its inputs or none of them, and nothing else.
  claim every version, action in @holders {
    action.inputs.has(version) and every input in action.inputs { @holders.get(input) == action }
  }

pub fn ActionSet.new() -> ActionSet {
  claim every action: Action { not result.has(action) }

  ActionSet {}
}

// Returns the action in this set that uses the version.
pub fn ActionSet.holder(self, version: Version) -> read Action? { @holders.get(version) }

pub fn ActionSet.has(self, action: Action) -> Bool { @holders.get(action.inputs[0]) == action }

// Adds the action unless it conflicts with a member. Returns whether it's now in the set.
pub fn ActionSet.add(edit self, action: Action) -> Bool {
  claim result == every input in action.inputs {
    (old self).holder(input) is none or (old self).holder(input) == action
  }

  claim if not result { identical(self, old self) }
  claim every version: Version {
    if result and action.inputs.has(version) {
      @holder(version) == action
    } else {
      @holder(version) == (old self).holder(version)
    }
  }

  claim every other: Action {
    @has(other) == ((old self).has(other) or (result and other == action))
  }

  if action.inputs.any(input => @holders.get(input) is some(holder) and holder != action) {
    return false
  }

  for at, input in action.inputs {
    invariant every version: Version {
      if action.inputs[..at].has(version) {
        @holders.get(version) == action
      } else {
        @holders.get(version) == (old @holders).get(version)
      }
    }

    @holders[input] = action
  }

  true
}

// Returns the members, in the order that they were added.
pub fn ActionSet.list(self) -> List<Action> {
  claim every action: Action { result.has(action) == @has(action) }

  @holders.filter_map((version, action) => if version == action.inputs[0] {
    copy action
  } else {
    none
  })
}

pub proof fn members_never_conflict(set: ActionSet, a: Action, b: Action) {
  require set.has(a), set.has(b)

  claim not conflict(a, b)
}
