// How players, validators, pieces and actions are written for a reader.
import ./actions { Action, PieceId, PlayerId, Version }
import ./committee { ValidatorId }
import ./ledger { outputs }

const first_names: List<Text> = [
  "Ann", "Bo", "Cy", "Dee", "Eli", "Fay", "Gus", "Hal", "Ivy", "Jo", "Kit", "Lou",
]

// When the names run out, they start again at Ann2.
pub fn player(id: PlayerId) -> Text {
  name = first_names[id % first_names.size]
  if id < first_names.size { name } else { "{name}{id / first_names.size + 1}" }
}

pub fn validator(id: ValidatorId) -> Text { "V{id + 1}" }

// A piece is named after the forge that made it, whoever owns it now.
pub fn piece(id: PieceId) -> Text {
  maker = player(id.forge).lower_ascii()
  if id.is_forge() { "{maker}-forge" } else { "{maker}-{id.serial}" }
}

pub fn version(of: Version) -> Text { "{piece(of.piece)} v{of.number}" }

pub fn action(taken: Action) -> Text {
  who = player(taken.player)
  inputs = taken.inputs.map(input => version(input)).join(" + ")
  match taken.move {
    :craft => "{who} crafts {piece(outputs(taken)[1].piece)} with {inputs}"
    :combine => "{who} combines {inputs}"
    :give(to) => "{who} gives {inputs} to {player(to)}"
  }
}

test player {
  0  => "Ann"
  11 => "Lou"
  12 => "Ann2"
  25 => "Bo3"
}
