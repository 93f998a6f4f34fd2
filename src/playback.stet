// Plays a whole script, and words what happened at each step.
import ./committee { ValidatorId }
import ./names
import ./script { Script, Step }
import ./stage { Closing, Outcome, Reason, Stage }

pub type Playback { pub readonly stage: Stage, pub readonly lines: List<Text> }

// What came of one step.
pub type Event = requested(Outcome) | cut | joined | replaced(ValidatorId) | closed(Closing?)

pub fn play(script: Script) -> Playback {
  var stage = Stage.new(script.cast), lines = List<Text>()
  for (line, step) in script.steps {
    lines.append(event_lines(line, play_step(edit stage, line, step)))
  }

  for member in 0..script.cast.validators { stage.join(member) }
  lines.append(closing_lines("end", stage.close()))
  Playback { stage, lines }
}

pub fn play_step(edit stage: Stage, line: Size, step: Step) -> Event {
  match step {
    :request(request) => :requested(stage.request(line, request))
    :cut(member) => {
      stage.cut(member)
      :cut
    }
    :join(member) => {
      stage.join(member)
      :joined
    }
    :replace(member) => {
      stage.replace(member)
      :replaced(member)
    }
    :close => :closed(stage.close())
  }
}

fn event_lines(line: Size, event: Event) -> List<Text> {
  match event {
    :requested(outcome) => outcome_lines(line, outcome)
    :cut | :joined => []
    :replaced(member) => ["{line}: {names.validator(member)} is replaced"]
    :closed(closing) => closing_lines("{line}", closing)
  }
}

fn outcome_lines(line: Size, outcome: Outcome) -> List<Text> {
  status = if outcome.is_final { "final" } else { "short" }
  endorsers = names.validators(outcome.endorsers)
  var lines: List<Text> = [
    "{line}: {names.action(outcome.action)}: {status}, endorsed by {endorsers}",
  ]

  var rows = Map<Text, List<ValidatorId>>()
  for (member, reason) in outcome.reasons { rows.get_or_insert(wording(reason), []).push(member) }
  for reason, members in rows { lines.push("  {names.validators(members)}: {reason}") }

  if not outcome.frozen.is_empty() {
    lines.push("  frozen: {outcome.frozen.map(input => names.version(input)).join(", ")}")
  }

  lines
}

fn wording(reason: Reason) -> Text {
  match reason {
    :cut_off => "cut off"
    :refused(:illegal_move) => "illegal move"
    :refused(:consumed(input)) => "{names.version(input)} is spent"
    :refused(:unknown(input)) => "{names.version(input)} is unknown"
    :refused(:not_owner(input, owner)) => "{names.version(input)} is {names.player(owner)}'s"
    :rival(line) => "rival on line {line}"
  }
}

fn closing_lines(label: Str, closing: Closing?) -> List<Text> {
  closed = closing else return ["{label}: too few to close"]
  var lines: List<Text> = ["{label}: season {closed.season} closes"]
  for verdict in closed.verdicts {
    fate = if verdict.is_kept { "kept" } else { "dropped" }
    lines.push("  line {verdict.line} {fate}, left out by {names.validators(verdict.left_out_by)}")
  }

  lines
}
