// Reads a written situation: who takes part, and the steps to play.
import ./actions { Action, Inputs, Move, PieceId, PlayerId, Version }
import ./campaign { PlayerCount, ValidatorCount }
import ./committee { ValidatorId }
import ./names

pub data Cast {
  players: PlayerCount = 4,
  validators: ValidatorCount = 6,
  liar: ValidatorId? = none,
}

pub data Request {
  player: PlayerId,
  move: Move,
  inputs: Inputs,
  shown_to: Set<ValidatorId>? = none,  // none for all of them
  is_hidden: Bool = false,
}

// A request's season isn't known until it's played, since a close may fail.
pub fn Request.action(self, season: Size) -> Action {
  Action { season, player: @player, move: @move, inputs: Frozen.of(@inputs) }
}

pub fn Request.is_shown_to(self, member: ValidatorId) -> Bool { @shown_to?.has(member) != false }

pub type Step =
  | request(Request)
  | cut(ValidatorId)
  | join(ValidatorId)
  | replace(ValidatorId)
  | close

// Each step comes with its line number.
pub data Script { cast: Cast, steps: List<(Size, Step)> }

pub table Problem     | message: LogLine {
  malformed           | "this isn't a setting, a request, cut, join or close"
  malformed_replace   | "replace takes exactly one validator"
  misplaced           | "a setting can only be given once, before the first step"
  bad_player_count    | "players must be at least 2, and not too large"
  bad_validator_count | "validators must be at least 6, and not too large"
  unknown_player      | "there's no such player"
  unknown_validator   | "there's no such validator"
  misnamed_piece      | "a craft's piece is named after its forge and that forge's version"
}

pub data BadLine { number: Size, problem: Problem }

// A line's words, in the groups that commas divide it into.
type Line { number: Size, clauses: List<List<Str>> }

// Fails with the first line that's wrong.
pub fn parse(text: Str) -> Script {
  // `lines` doesn't take a bare CR for a line's end.
  with_lf = text.replace("\r\n", "\n").replace("\r", "\n")
  var lines = List<Line>()
  for at, line in with_lf.lines() {
    if line.is_blank() or line.trim_start().starts_with("#") { continue }
    lines.push(Line { number: at + 1, clauses: line.split(',').map(part => part.words().list()) })
  }

  first_step = lines.find_where(line => line.looks_like_step()) else lines.size
  cast = read_cast(lines[..first_step])
  steps = lines[first_step..].map(line => {
    (
      line.number,
      cast.read_step(line) catch problem { fail BadLine { number: line.number, problem } },
    )
  })

  Script { cast, steps }
}

fn Line.keyword(self) -> Str? { @clauses[0].first() }

fn Line.looks_like_step(self) -> Bool {
  @clauses[0] is ["cut" | "join" | "replace" | "close", ..]
    | [_, "crafts" | "combines" | "gives", ..]
}

fn read_cast(lines: [Line]) -> Cast {
  // The liar may be named above the committee's size. If that size is wrong, any liar will do,
  // since the size's own line is refused.
  size_line = lines.first_where(line => line.keyword() == "validators")
  size: ValidatorCount? = if size_line is some(line) {
    line.validator_count()
  } else {
    Cast {}.validators
  }

  var cast = Cast {}, given = Set<Text>()
  for line in lines {
    cast.set(line, size) catch problem { fail BadLine { number: line.number, problem } }
    if not given.add(line.clauses[0][0]) {
      fail BadLine { number: line.number, problem: :misplaced }
    }
  }

  cast
}

fn Line.validator_count(self) -> ValidatorCount? {
  [[_, count]] = @clauses else return none
  ValidatorCount.of(try names.read_number(count))
}

fn Cast.set(edit self, line: Line, committee_size: ValidatorCount?) {
  match line.clauses {
    [["players", word]] => {
      count = names.read_number(word) else fail Problem.bad_player_count
      @players = PlayerCount.of(count) else fail Problem.bad_player_count
    }
    [["validators", _]] =>
      @validators = line.validator_count() else fail Problem.bad_validator_count
    [["liar", name]] => {
      liar = names.read_validator(name) else fail Problem.unknown_validator
      if committee_size is some(size) and liar >= size { fail Problem.unknown_validator }
      @liar = liar
    }
    else => fail Problem.malformed
  }
}

fn Cast.read_step(self, line: Line) -> Step {
  match line.clauses {
    [["players" | "validators" | "liar", ..], ..] => fail Problem.misplaced
    [["cut", name]] => :cut(@read_validator(name))
    [["join", name]] => :join(@read_validator(name))
    [["replace", name]] => :replace(@read_validator(name))
    [["replace", ..], ..] => fail Problem.malformed_replace
    [["close"]] => :close
    else => :request(@read_request(line.clauses))
  }
}

fn Cast.read_request(self, clauses: [List<Str>]) -> Request {
  var request = @read_move(clauses[0]), options = clauses[1..]
  if options is [["shown", "to", _, ..], ..] {
    request.shown_to = Set.of(options[0][2..].map(name => @read_validator(name)))
    options = options[1..]
  }

  request.is_hidden = options is [["hidden"]]
  if not request.is_hidden and not options.is_empty() { fail Problem.malformed }
  request
}

// Whether the move is legal is for the validators to say.
fn Cast.read_move(self, words: [Str]) -> Request {
  match words {
    [who, "crafts", piece, "with", ..] => {
      request = Request {
        player: @read_player(who),
        move: :craft,
        inputs: @read_inputs(words[4..]),
      }

      if @read_piece(piece) != request.inputs[0].crafted_piece() { fail Problem.misnamed_piece }
      request
    }
    [who, "combines", ..] => Request {
      player: @read_player(who),
      move: :combine,
      inputs: @read_inputs(words[2..]),
    }
    [who, "gives", .., "to", recipient] => Request {
      player: @read_player(who),
      move: :give(@read_player(recipient)),
      inputs: @read_inputs(words[2..words.size - 2]),
    }
    else => fail Problem.malformed
  }
}

fn Cast.read_inputs(self, words: [Str]) -> Inputs {
  var inputs = List<Version>()
  for input in words.split_where(word => word == "+") {
    [piece, version] = input else fail Problem.malformed
    number = names.read_version_number(version) else fail Problem.malformed
    inputs.push(Version { piece: @read_piece(piece), number })
  }

  Inputs.of(inputs) else fail Problem.malformed
}

fn Cast.read_piece(self, word: Str) -> PieceId {
  piece = names.read_piece(word) else fail Problem.malformed
  if piece.forge >= @players { fail Problem.unknown_player }
  piece
}

fn Cast.read_player(self, word: Str) -> PlayerId {
  player = names.read_player(word) else fail Problem.unknown_player
  if player >= @players { fail Problem.unknown_player }
  player
}

fn Cast.read_validator(self, word: Str) -> ValidatorId {
  member = names.read_validator(word) else fail Problem.unknown_validator
  if member >= @validators { fail Problem.unknown_validator }
  member
}
