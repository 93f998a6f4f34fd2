// The players, validators, actions and certificates that many tests share.
import ./actions { Action, Inputs, Move, PieceId, PlayerId, Version }
import ./checkpoints { Checkpoint, Vote }
import ./committee { Committee, ValidatorId }
import ./messages { Message }
import ./signatures { Certificate, Roll, issue_key }

pub const ann: PlayerId = 0
pub const bo: PlayerId = 1
pub const cy: PlayerId = 2

// The smallest committee that can withstand a liar, and its members.
pub const six = Committee.new(6)
pub const everyone: List<ValidatorId> = [0, 1, 2, 3, 4, 5]

pub fn forge(player: PlayerId, number: Size = 1) -> Version { piece(player, 0, number) }

pub fn piece(maker: PlayerId, serial: Size, number: Size = 1) -> Version {
  Version { piece: PieceId { forge: maker, serial }, number }
}

// The player crafts with this version of the forge that they were dealt.
pub fn craft(player: PlayerId, number: Size = 1, season: Size = 1) -> Action {
  Action { season, player, move: :craft, inputs: Frozen.of([forge(player, number)]) }
}

pub fn combine(player: PlayerId, take inputs: Inputs, season: Size = 1) -> Action {
  Action { season, player, move: :combine, inputs: Frozen.of(inputs) }
}

pub fn give(player: PlayerId, take inputs: Inputs, to: PlayerId, season: Size = 1) -> Action {
  Action { season, player, move: :give(to), inputs: Frozen.of(inputs) }
}

// Two rivals, which each give away the first version of Ann's forge.
pub fn forge_to_bo(season: Size = 1) -> Action { give(ann, [forge(ann)], bo, season) }
pub fn forge_to_cy(season: Size = 1) -> Action { give(ann, [forge(ann)], cy, season) }

// A move without its recipient, for a test that draws its own.
pub type MoveKind = craft | combine | give

pub fn MoveKind.move(self, recipient: PlayerId) -> Move {
  match self {
    :craft => :craft
    :combine => :combine
    :give => :give(recipient)
  }
}

pub fn endorsement(member: ValidatorId, take action: Action) -> Message {
  :endorsement(issue_key(:validator(member)).sign(action))
}

// The statement, signed by all of a committee of this size.
pub fn certified<T: Equal + Copy + Owned>(statement: T, signer_count: Size = 6) -> Certificate<T> {
  var roll = Roll.new<T>()
  for member in 0..signer_count { roll.put(issue_key(:validator(member)).sign(statement)) }
  roll.certify(Committee.new(signer_count), statement) else panic("everyone signed")
}

pub fn keeping(take kept: List<Action>, season: Size = 1) -> Vote {
  Vote { season, round: 1, checkpoint: Checkpoint { kept } }
}
