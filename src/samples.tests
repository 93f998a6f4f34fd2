// Short ways for tests to write versions and actions.
import ./actions { Action, Inputs, PieceId, PlayerId, Version }

pub const ann: PlayerId = 0
pub const bo: PlayerId = 1
pub const cy: PlayerId = 2

pub fn forge(player: PlayerId, number: Size = 1) -> Version { piece(player, 0, number) }

pub fn piece(maker: PlayerId, serial: Size, number: Size = 1) -> Version {
  Version { piece: PieceId { forge: maker, serial }, number }
}

// The player crafts with this version of the forge that they were dealt.
pub fn craft(player: PlayerId, number: Size = 1, season: Size = 1) -> Action {
  Action { season, player, move: :craft, inputs: [forge(player, number)] }
}

pub fn combine(player: PlayerId, take inputs: Inputs, season: Size = 1) -> Action {
  Action { season, player, move: :combine, inputs }
}

pub fn give(player: PlayerId, take inputs: Inputs, to: PlayerId, season: Size = 1) -> Action {
  Action { season, player, move: :give(to), inputs }
}
