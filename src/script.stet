// Reads a written situation: who takes part, and the steps to play.
import ./actions { Action, Inputs, Move, PieceId, PlayerCount, PlayerId, Version }
import ./committee { ValidatorCount, ValidatorId }
import ./names

pub data Cast {
  players: PlayerCount = 4,
  validators: ValidatorCount = 6,
  liar: ValidatorId? = none,
}

pub data Request {
  player: PlayerId,
  move: Move,
  inputs: Inputs,
  shown_to: Set<ValidatorId>? = none,  // none for all of them
  is_hidden: Bool = false,
}

// A request's season isn't known until it's played, since a close may fail.
pub fn Request.action(self, season: Size) -> Action {
  Action { season, player: @player, move: @move, inputs: Frozen.of(@inputs) }
}

pub fn Request.is_shown_to(self, member: ValidatorId) -> Bool { @shown_to?.has(member) != false }

pub type Step =
  | request(Request)
  | cut(ValidatorId)
  | join(ValidatorId)
  | replace(ValidatorId)
  | close

// Each step comes with its line number.
pub data Script { cast: Cast, steps: List<(Size, Step)> }

// A request's second word, and an example of the words that go with it.
pub table Verb | form: LogLine {
  crafts       | "Ann crafts ann-1 with ann-forge v1"
  combines     | "Ann combines ann-1 v1 + ann-2 v1 [+ ...]"
  gives        | "Ann gives ann-1 v1 [+ ...] to Bo"
}

// Each Text is the word that's at fault.
pub type Problem =
  | malformed
  | malformed_replace
  | misworded(Verb)
  | misplaced
  | bad_player_count
  | bad_validator_count
  | unknown_player(Text)
  | unknown_maker(Text)
  | unknown_validator(Text)
  | misnamed_piece

pub fn Problem.message(self) -> LogLine {
  match self {
    :malformed => "this isn't a setting, a request, cut, join, replace or close"
    :malformed_replace => "replace takes exactly one validator"
    :misworded(verb) => "the right form is: {verb.form}[, shown to V1 V2 ...][, hidden]"
    :misplaced => "a setting can only be given once, before the first step"
    :bad_player_count => "players must be at least 2, and not too large"
    :bad_validator_count => "validators must be at least 6, and not too large"
    :unknown_player(word) => "there's no such player: {word}"
    :unknown_maker(word) => "there's no such player for the piece {word}"
    :unknown_validator(word) => "there's no such validator: {word}"
    :misnamed_piece => "a craft's piece is named after its forge and that forge's version"
  }
}

pub data BadLine { number: Size, problem: Problem }

// A line's words, in the groups that commas divide it into.
type Line { number: Size, clauses: List<List<Str>> }

// What a line above the first step says, before it's compared with the other lines there.
type Setting =
  | players(PlayerCount)
  | validators(ValidatorCount)
  | liar(ValidatorId)
  | wrong(Problem)

// A request whose form is right. Its names are only looked up after that, so that a slip elsewhere
// in the line is never blamed on one.
type Wording {
  player: Str,
  move: WordedMove,
  inputs: List<(Str, Size)>,  // each piece, and its version's number
  shown_to: List<Str>? = none,
  is_hidden: Bool = false,
}

type WordedMove = craft(piece: Str) | combine | give(recipient: Str)

// Fails with the first line that's wrong.
pub fn parse(text: Str) -> Script {
  // `lines` doesn't take a bare CR for a line's end.
  with_lf = text.replace("\r\n", "\n").replace("\r", "\n")
  var lines = List<Line>()
  for at, line in with_lf.lines() {
    if line.is_blank() or line.trim_start().starts_with("#") { continue }
    lines.push(Line { number: at + 1, clauses: line.split(',').map(part => part.words().list()) })
  }

  first_step = lines.find_where(line => line.ends_settings()) else lines.size
  cast = read_cast(lines[..first_step])
  steps = lines[first_step..].map(line => {
    (
      line.number,
      cast.read_step(line) catch problem { fail BadLine { number: line.number, problem } },
    )
  })

  Script { cast, steps }
}

fn Line.keyword(self) -> Str? { @clauses[0].first() }

// A line is taken for a request if its second word is a verb. That holds even if a stray comma
// comes before the verb, so that the line is shown a request's right form.
fn Line.verb(self) -> Verb? {
  var skipped = 0
  for words in @clauses {
    if words.get(1 - skipped) is some(second) { return Verb.from_name(second) }
    skipped += words.size
  }

  none
}

fn Line.has_comma_before_verb(self) -> Bool { @clauses[0].size < 2 }

// True if any setting below this line is misplaced.
//
// A request with a comma before its verb is refused, but like any other line that can't be read, it
// doesn't end the settings. That decides which line is blamed: a `validators` line below it still
// makes room for a `liar` above it.
fn Line.ends_settings(self) -> Bool {
  @keyword() is some("cut" | "join" | "replace" | "close")
    or (not @has_comma_before_verb() and @verb() is not none)
}

fn read_cast(lines: [Line]) -> Cast {
  // The liar may be named above the committee's size, so that line is read ahead of its turn. If
  // it's wrong, any liar will do, since the size's own line is refused.
  size_at = lines.find_where(line => line.keyword() == "validators")
  sizing: Setting = if size_at is some(at) {
    lines[at].setting()
  } else {
    :validators(Cast {}.validators)
  }

  size: ValidatorCount? = if sizing is :validators(count) { count } else { none }

  var cast = Cast {}, given = Set<Text>()
  for at, line in lines {
    setting = if at == size_at { sizing } else { line.setting() }
    cast.set(setting, size) catch problem { fail BadLine { number: line.number, problem } }
    if not given.add(line.clauses[0][0]) {
      fail BadLine { number: line.number, problem: :misplaced }
    }
  }

  cast
}

fn Line.setting(self) -> Setting {
  match @clauses {
    [["players", word]] => {
      number = names.read_number(word) else return :wrong(:bad_player_count)
      :players(PlayerCount.of(number) else return :wrong(:bad_player_count))
    }
    [["validators", word]] => {
      number = names.read_number(word) else return :wrong(:bad_validator_count)
      :validators(ValidatorCount.of(number) else return :wrong(:bad_validator_count))
    }
    [["liar", name]] =>
      :liar(names.read_validator(name) else return :wrong(:unknown_validator(name)))
    else => :wrong(if @verb() is some(verb) { :misworded(verb) } else { :malformed })
  }
}

fn Cast.set(edit self, setting: Setting, committee_size: ValidatorCount?) {
  match setting {
    :players(count) => @players = count
    :validators(count) => @validators = count
    :liar(member) => {
      if committee_size is some(size) and member >= size {
        fail Problem.unknown_validator(names.validator(member))
      }

      @liar = member
    }
    :wrong(problem) => fail problem
  }
}

fn Cast.read_step(self, line: Line) -> Step {
  if line.verb() is some(verb) {
    return :request(@read_request(line.wording(verb) else fail Problem.misworded(verb)))
  }

  match line.clauses {
    [["players" | "validators" | "liar", ..], ..] => fail Problem.misplaced
    [["cut", name]] => :cut(@read_validator(name))
    [["join", name]] => :join(@read_validator(name))
    [["replace", name]] => :replace(@read_validator(name))
    [["replace", ..], ..] => fail Problem.malformed_replace
    [["close"]] => :close
    else => fail Problem.malformed
  }
}

// Returns none unless the line has the verb's form.
fn Line.wording(self, verb: Verb) -> Wording? {
  if @has_comma_before_verb() { return none }

  words = @clauses[0][2..]
  (move, listed): (WordedMove, [Str]) = match verb {
    :crafts => {
      [piece, "with", ..] = words else return none
      if not names.is_like_piece(piece) { return none }
      (:craft(piece), words[2..])
    }
    :combines => (:combine, words)
    :gives => {
      [.., "to", recipient] = words else return none
      if not may_be_name(recipient) { return none }
      (:give(recipient), words[..words.size - 2])
    }
  }

  var wording = Wording { player: @clauses[0][0], move, inputs: try read_inputs(listed) }
  var options = @clauses[1..]
  if options is [["shown", "to", _, ..], ..] and options[0][2..].all(word => may_be_name(word)) {
    wording.shown_to = copy options[0][2..]
    options = options[1..]
  }

  wording.is_hidden = options is [["hidden"]]
  if wording.is_hidden or options.is_empty() { wording } else { none }
}

// One of a request's own words in a name's place is a slip, such as a missing comma before
// `hidden`.
fn may_be_name(word: Str) -> Bool { word is not "+" | "with" | "to" | "shown" | "hidden" }

fn read_inputs(words: [Str]) -> List<(Str, Size)>? {
  var inputs = List<(Str, Size)>()
  for input in words.split_where(word => word == "+") {
    [piece, version] = input else return none
    if not names.is_like_piece(piece) { return none }
    inputs.push((piece, try names.read_version_number(version)))
  }

  if inputs.is_empty() { none } else { inputs }
}

// Whether the move is legal is for the validators to say.
fn Cast.read_request(self, wording: Wording) -> Request {
  player = @read_player(wording.player)
  inputs: Inputs =
    wording.inputs.map(((piece, number)) => Version { piece: @read_piece(piece), number })
  move: Move = match wording.move {
    :craft(piece) => {
      if @read_piece(piece) != inputs[0].crafted_piece() { fail Problem.misnamed_piece }
      :craft
    }
    :combine => :combine
    :give(recipient) => :give(@read_player(recipient))
  }

  shown_to = wording.shown_to.map(words => Set.of(words.map(name => @read_validator(name))))
  Request { player, move, inputs, shown_to, is_hidden: wording.is_hidden }
}

fn Cast.read_piece(self, word: Str) -> PieceId {
  if names.read_piece(word) is some(piece) and piece.forge < @players { return piece }
  fail Problem.unknown_maker(word)
}

fn Cast.read_player(self, word: Str) -> PlayerId {
  if names.read_player(word) is some(player) and player < @players { return player }
  fail Problem.unknown_player(word)
}

fn Cast.read_validator(self, word: Str) -> ValidatorId {
  if names.read_validator(word) is some(member) and member < @validators { return member }
  fail Problem.unknown_validator(word)
}
