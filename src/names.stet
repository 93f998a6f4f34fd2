// How players, validators, pieces and actions are written for a reader, and read back.
import ./actions { Action, PieceId, PlayerId, Version }
import ./committee { ValidatorId }

const first_names: List<Text> = [
  "Ann", "Bo", "Cy", "Dee", "Eli", "Fay", "Gus", "Hal", "Ivy", "Jo", "Kit", "Lou",
]

const digits = ascii_set("0123456789")

// When the names run out, they start again at Ann2.
pub fn player(id: PlayerId) -> Text {
  name = first_names[id % first_names.size]
  if id < first_names.size { name } else { "{name}{id / first_names.size + 1}" }
}

pub fn validator(id: ValidatorId) -> Text { "V{id + 1}" }

pub fn validators(ids: [ValidatorId]) -> Text {
  if ids.is_empty() { "nobody" } else { ids.sorted().map(id => validator(id)).join(" ") }
}

// A piece is named after the forge that made it, whoever owns it now.
pub fn piece(id: PieceId) -> Text {
  maker = player(id.forge).lower_ascii()
  if id.is_forge() { "{maker}-forge" } else { "{maker}-{id.serial}" }
}

pub fn version(of: Version) -> Text { "{piece(of.piece)} v{of.number}" }

pub fn action(taken: Action) -> Text {
  who = player(taken.player)
  inputs = taken.inputs.map(input => version(input)).join(" + ")
  match taken.move {
    :craft => "{who} crafts {piece(taken.inputs[0].crafted_piece())} with {inputs}"
    :combine => "{who} combines {inputs}"
    :give(to) => "{who} gives {inputs} to {player(to)}"
  }
}

// Each of these reads only the spelling that's written above.

pub fn read_player(word: Str) -> PlayerId? {
  name = word.trim_end_chars(digits)
  at = try first_names.find_where(each => each == name)
  round = if name == word { 1 } else { try read_number(word[name.size..]) }
  id = try PlayerId.of((round - 1) * first_names.size + at)
  if player(id) == word { id } else { none }
}

pub fn read_validator(word: Str) -> ValidatorId? {
  (try read_number(try word.strip_prefix("V"))) - 1
}

pub fn read_piece(word: Str) -> PieceId? {
  (maker, serial) = try split_piece(word)
  PieceId { forge: try read_player(maker[..1].upper_ascii() + maker[1..]), serial }
}

// True if the word is shaped like a piece's name, even if no player could have its maker's.
pub fn is_like_piece(word: Str) -> Bool { split_piece(word) is not none }

// Returns the maker's name, which is in lower case, and the piece's serial.
fn split_piece(word: Str) -> (Str, Size)? {
  (maker, some(suffix)) = word.cut('-') else return none
  if maker == "" or not maker.bytes.all(byte => byte is 'a'..='z' | '0'..='9') { return none }
  (maker, if suffix == "forge" { 0 } else { try read_number(suffix) })
}

pub fn read_version_number(word: Str) -> Size? { read_number(try word.strip_prefix("v")) }

// Reads a number from 1 up, with no sign or leading zero.
pub fn read_number(word: Str) -> Size? {
  if word.starts_with("0") { none } else { Size.of(try word.parse_digits(10)) }
}

test player {
  0  => "Ann"
  11 => "Lou"
  12 => "Ann2"
  25 => "Bo3"
}
