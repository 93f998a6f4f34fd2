// What a simulation prints above its chronicle: how it was set up, and how each season closed.
import ./campaign { Campaign }
import ./names

pub fn heading(campaign: Campaign) -> List<Text> { setup(campaign) + [""] + seasons(campaign) }

fn setup(campaign: Campaign) -> List<Text> {
  settings = campaign.settings
  validators = "{settings.validators} validators with a quorum of {campaign.committee.quorum()}"
  cheaters = settings.cheater_ids().map(player => names.player(player))
  liar = campaign.roster().liar().map(seat => "{names.validator(seat)} {settings.liar.description}")
  lost = campaign.network.lost_count.with_commas()
  sent = campaign.network.sent_count.with_commas()
  [
    "Seed {settings.seed}: {settings.players} players, and {validators}",
    "Cheaters: {if cheaters.is_empty() { "none" } else { cheaters.join(", ") }}",
    "Liar: {liar else "none"}",
    "Network: {lost} of {sent} messages lost in {campaign.now.with_commas()} ticks",
  ]
}

fn seasons(campaign: Campaign) -> List<Text> {
  var request_counts = List.filled(campaign.settings.seasons, 0)
  for action, sighting in campaign.wiretap.sightings {
    if sighting.is_requested { request_counts[action.season - 1] += 1 }
  }

  var lines: List<Text> = ["Checkpoints"]
  for at, decision in campaign.record().decisions() {
    vote = decision.statement
    kept = "{vote.checkpoint.kept.size} of {request_counts[at].with_noun("request", "requests")}"
    lines.push("  season {vote.season}: agreed in round {vote.round}, keeps {kept}")
  }

  lines
}
