// The text that's printed for a finished campaign.
import ./actions { Action, PieceId, Version }
import ./audit { Violation }
import ./campaign { Campaign }
import ./ledger { Ledger, outputs }
import ./names

pub fn chronicle(campaign: Campaign, violations: [Violation]) -> Text {
  sections = [setup(campaign), seasons(campaign), histories(campaign), verdict(violations)]
  sections.map(lines => lines.join("\n") + "\n").join("\n")
}

fn setup(campaign: Campaign) -> List<Text> {
  settings = campaign.settings
  network = campaign.network
  cheaters =
    List.filled_by(settings.players, player => player).filter(player => settings.is_cheater(player))
  cheater_names = if cheaters.is_empty() {
    "none"
  } else {
    cheaters.map(player => names.player(player)).join(", ")
  }

  [
    "Seed {settings.seed}: {settings.players} players, and {settings.validators} validators with a quorum of {campaign.committee.quorum()}",
    "Cheaters: {cheater_names}",
    "Liar: {campaign.liar_seat.map(seat => "{names.validator(seat)} {settings.liar.description}") else "none"}",
    "Network: {network.lost_count.with_commas()} of {network.sent_count.with_commas()} messages lost in {campaign.now.with_commas()} ticks",
  ]
}

fn seasons(campaign: Campaign) -> List<Text> {
  var lines: List<Text> = ["Checkpoints"]
  for decision in campaign.decisions() {
    vote = decision.statement
    kept = vote.checkpoint.kept.size.with_noun("action", "actions")
    lines.push("  season {vote.season}: agreed in round {vote.round}, keeps {kept}")
  }

  lines
}

fn histories(campaign: Campaign) -> List<Text> {
  ledger = campaign.ledger()
  var pieces = Set<PieceId>()
  for version, _ in ledger.pieces { pieces.add(version.piece) }
  for action in ledger.applied.list() { pieces.extend(action.inputs.map(input => input.piece)) }

  var lines: List<Text> = ["Pieces"]
  for piece in pieces.keys().sorted_by(piece => (piece.forge, piece.serial)) {
    lines.append(history(campaign, piece))
  }

  lines
}

// Follows a piece from its first version to where it is now.
fn history(campaign: Campaign, piece: PieceId) -> List<Text> {
  ledger = campaign.ledger()
  var version = Version { piece, number: 1 }
  var rows: List<Text> = [first_row(campaign, piece)]
  while ledger.applied.holder(version) is some(action) {
    if not outputs(action).has(version.next()) {
      rows.push(action_row(campaign, "end", action))
      return ["  {names.piece(piece)}: now part of {names.piece(action.inputs[0].piece)}"] + rows
    }

    version = version.next()
    rows.push(action_row(campaign, "v{version.number}", action))
  }

  held = ledger.pieces[version]
  strength = if piece.is_forge() { "" } else { ", strength {held.strength}" }
  ["  {names.piece(piece)}: owned by {names.player(held.owner)}{strength}"] + rows
}

fn first_row(campaign: Campaign, piece: PieceId) -> Text {
  if piece.is_forge() {
    return row("v1", "at the start", "dealt to {names.player(piece.forge)}")
  }

  forge = Version { piece: PieceId { ..piece, serial: 0 }, number: piece.serial }
  crafting = campaign.ledger().applied.holder(forge) else panic("a piece comes from a forge")
  action_row(campaign, "v1", crafting)
}

fn action_row(campaign: Campaign, label: Str, action: Action) -> Text {
  sighting = campaign.wiretap.sightings[action]
  moment = if sighting.final_at is some(tick) { "tick {tick}" } else { "checkpoint" }
  row(label, "season {action.season}, {moment}", names.action(action))
}

fn row(label: Str, when: Str, what: Str) -> Text {
  "    {label.pad_end(4)} {when.pad_end(21)} {what}"
}

fn verdict(violations: [Violation]) -> List<Text> {
  if violations.is_empty() { return ["Audit passed"] }
  violations.map(violation => "Audit FAILED: {violation.message}")
}
