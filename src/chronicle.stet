// What both a simulation and a script end by printing. It's passed to `print` a line at a time and
// never held whole, since each piece's history repeats every request that the piece was in.
import ./actions { Action, PieceId, Version }
import ./audit { Violation }
import ./freezes { Freeze }
import ./ledger { outputs }
import ./names
import ./record { Record }

// Prints the pieces, the freezes and the audit, each after a blank line.
pub fn print_chronicle<E>(record: Record, violations: [Violation], print: fn(Str) fails E) {
  freezes = record.freezes()
  print("")
  print_histories(record, freezes, print)
  print("")
  print_freezes(record, freezes, print)
  print("")
  for line in verdict(violations) { print(line) }
}

fn print_histories<E>(record: Record, freezes: [Freeze], print: fn(Str) fails E) {
  ledger = record.ledger()
  var pieces = Set<PieceId>()
  for version, _ in ledger.pieces { pieces.add(version.piece) }
  for action in ledger.applied.list() { pieces.extend(action.inputs.map(input => input.piece)) }

  var frozen_in = Map<Version, List<Size>>()
  for freeze in freezes {
    for version in freeze.versions { frozen_in.get_or_insert(version, []).push(freeze.season) }
  }

  print("Pieces")
  for piece in pieces.keys().sorted_by(piece => (piece.forge, piece.serial)) {
    for line in history(record, piece, frozen_in) { print(line) }
  }
}

// Follows a piece from its first version to where it is now.
fn history(record: Record, piece: PieceId, frozen_in: Map<Version, List<Size>>) -> List<Text> {
  ledger = record.ledger()
  var version = Version { piece, number: 1 }
  var rows: List<Text> = [first_row(record, piece)]
  loop {
    if frozen_in.get(version) is some(seasons) {
      for season in seasons {
        outcome = fate(record, version, season)
        rows.push(row("", "season {season}", "frozen, then {outcome} by the checkpoint"))
      }
    }

    action = ledger.applied.holder(version) else break
    if not outputs(action).has(version.next()) {
      rows.push(action_row(record, "end", action))
      return ["  {names.piece(piece)}: now part of {names.piece(action.inputs[0].piece)}"] + rows
    }

    version = version.next()
    rows.push(action_row(record, "v{version.number}", action))
  }

  held = ledger.pieces[version]
  strength = if piece.is_forge() { "" } else { ", strength {held.strength}" }
  ["  {names.piece(piece)}: owned by {names.player(held.owner)}{strength}"] + rows
}

fn first_row(record: Record, piece: PieceId) -> Text {
  if piece.is_forge() {
    return row("v1", "at the start", "dealt to {names.player(piece.forge)}")
  }

  forge = Version { piece: PieceId { ..piece, serial: 0 }, number: piece.serial }
  crafting = record.ledger().applied.holder(forge) else panic("a piece comes from a forge")
  action_row(record, "v1", crafting)
}

fn action_row(record: Record, label: Str, action: Action) -> Text {
  sighting = record.wiretap.sightings[action]
  moment = if sighting.final_at is some(at) { "{record.time_unit} {at}" } else { "checkpoint" }
  note = if sighting.final_at is none or sighting.is_published {
    ""
  } else {
    " (no certificate sent)"
  }

  row(label, "season {action.season}, {moment}", "{names.action(action)}{note}")
}

fn row(label: Str, when: Str, what: Str) -> Text {
  "    {label.pad_end(4)} {when.pad_end(21)} {what}"
}

fn print_freezes<E>(record: Record, freezes: [Freeze], print: fn(Str) fails E) {
  print(if freezes.is_empty() { "No freezes" } else { "Freezes" })
  for freeze in freezes {
    fates = freeze.versions.map(
      version => "{names.version(version)} ({fate(record, version, freeze.season)})"
    )
    print("  season {freeze.season}: {fates.join(", ")}")
    for request in freeze.requests {
      endorsers = names.validators(record.wiretap.sightings[request].endorsers.keys())
      outcome = if record.ledger().applied.has(request) { "kept" } else { "dropped" }
      print("    {outcome.pad_end(7)}  {names.action(request)}, endorsed by {endorsers}")
    }
  }
}

// What the season's checkpoint did with a frozen version.
fn fate(record: Record, version: Version, season: Size) -> Str {
  is_consumed = record.ledger().applied.holder(version)?.season == season
  if is_consumed { "consumed" } else { "freed" }
}

fn verdict(violations: [Violation]) -> List<Text> {
  if violations.is_empty() { return ["Audit passed"] }
  violations.map(violation => "Audit FAILED: {violation.message}")
}
