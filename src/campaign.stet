// Runs validators and players on a simulated network. The same settings always give the same run.
import cli
import random
import ./actions { PlayerCount, PlayerId }
import ./client { Client }
import ./committee { Committee, ValidatorCount, ValidatorId }
import ./liar { Liar, Lie }
import ./messages { Envelope, Outbox, Tick }
import ./network { LossPercent, Network }
import ./player { Player }
import ./record { Record }
import ./replica { Replica }
import ./roster { Roster }
import ./signatures { Node, issue_key }
import ./validator { Validator }
import ./wiretap { Wiretap }

pub type SeasonCount = Int where it >= 1

// Simulates a board game campaign, and prints each piece's history.
pub data Settings {
  seed: Int = 1,                   // the same seed repeats a run
  seasons: SeasonCount = 3,        // how many seasons to play
  players: PlayerCount = 4,        // how many players, at least 2
  cheaters: Size = 2,              // how many of the players cheat
  validators: ValidatorCount = 6,  // how many validators, at least 6
  liar: Lie = :two_faced,          // how one validator lies
  no_liar: Bool = false,           // make every validator honest
  loss: LossPercent = 10,          // the percentage of messages that are lost
  play: cli.File? = none,          // play this script instead, with no other option
} where cheaters <= players, "--cheaters is more than --players"

pub Settings is cli.Cli { liar as "--liar", play as "--play FILE" }

// The last players are the ones who cheat.
pub fn Settings.is_cheater(self, player: PlayerId) -> Bool { player >= @players - @cheaters }

pub fn Settings.cheater_ids(self) -> List<PlayerId> {
  List.filled_by(@cheaters, at => @players - @cheaters + at)
}

pub type Campaign {
  pub readonly settings: Settings,
  pub readonly committee: Committee,
  pub readonly network: Network,
  pub readonly wiretap: Wiretap,
  pub readonly now: Tick = 0,
  validators: List<Validator>,
  liar: Liar?,  // stands between the validator in its seat and the network
  players: List<Player>,
}
  // The safety proofs need one validator in each seat with the same committee, and few enough
  // liars.
  claim @validators.size == @committee.members.size and @committee.max_liars() >= 1
  claim every member, validator in @validators {
    validator.pledges.signer() == :validator(member)
      and identical(validator.pledges.committee, @committee)
  }
  // They also need each validator's record to last: none is ever replaced or rolled back.
  claim every method {
    identical(@wiretap.roster, old @wiretap.roster)
      and @validators.size == (old @validators).size
      and every member, validator in @validators {
        validator.pledges.continues((old @validators)[member].pledges)
      }
  }
  // The wiretap is set up for this campaign.
  claim identical(@roster().committee, @committee) and @wiretap.player_count == @settings.players

// Plays until every honest validator has closed the last season.
pub fn play(settings: Settings) -> Campaign {
  var campaign = Campaign.new(settings)
  while not campaign.is_over() { campaign.step() }
  campaign
}

fn Campaign.new(settings: Settings) -> Campaign {
  var seeds = random.new(settings.seed)
  committee = Committee.new(settings.validators)
  network = Network.new(random.new(seeds.next()), settings.loss)
  validators = committee.members.map(member => {
    Validator.new(issue_key(:validator(member)), committee, settings.players)
  })

  players = List.filled_by(settings.players, player => {
    client = Client.new(issue_key(:player(player)), committee, settings.players)
    Player.new(client, settings.players, settings.is_cheater(player), random.new(seeds.next()))
  })

  liar_seat: ValidatorId? = if settings.no_liar { none } else { seeds.below(settings.validators) }
  liar = liar_seat.map(
    seat => Liar.new(
      issue_key(:validator(seat)),
      settings.liar,
      committee,
      random.new(seeds.next()),
    )
  )

  Campaign {
    settings,
    committee,
    validators,
    liar,
    network,
    wiretap: Wiretap.new(Roster.new(committee, liar_seat), settings.players),
    players,
  }
}

fn Campaign.is_over(self) -> Bool {
  @roster().honest_members().all(member => @validators[member].replica.season() > @settings.seasons)
}

pub fn Campaign.roster(self) -> read Roster { @wiretap.roster }

fn Campaign.step(edit self) {
  @now += 1
  for envelope in @network.arrivals(@now) { @deliver(envelope) }
  for member in 0..@settings.validators { @wake(:validator(member)) }
  for player in 0..@settings.players { @wake(:player(player)) }
}

fn Campaign.deliver(edit self, envelope: Envelope) {
  Envelope { from, to, message } = envelope
  var outbox = Outbox.new(to)
  match to {
    :validator(member) => {
      @validators[member].receive(from, message, @now, edit outbox)
      if member == @roster().liar() and edit @liar is some(liar) {
        liar.overhear(envelope, @validators[member].replica.season(), edit outbox)
      }
    }
    :player(player) => @players[player].client.receive(from, message, edit outbox)
  }

  @post(outbox)
}

fn Campaign.wake(edit self, node: Node) {
  var outbox = Outbox.new(node)
  match node {
    :validator(member) => @validators[member].tick(@now, edit outbox)
    :player(player) => {
      is_playing = @players[player].client.replica.season() <= @settings.seasons
      if is_playing { @players[player].tick(@now, edit outbox) }
    }
  }

  @post(outbox)
}

fn Campaign.post(edit self, take outbox: Outbox) {
  if outbox.sender is :validator(member)
      and member == @roster().liar()
      and edit @liar is some(liar) {
    outbox = liar.tamper(outbox)
  }

  for envelope in outbox.envelopes {
    @wiretap.observe(envelope.message, @now)
    @network.send(envelope, @now)
  }
}

pub fn Campaign.record(self) -> Record {
  // It has all that was sent, and each honest validator's own replica.
  claim identical(result.wiretap, @wiretap) and result.seasons == @settings.seasons
  claim result.replicas.size == @roster().honest_members().size
  claim every at, member in @roster().honest_members() {
    identical(result.replicas[at], @validators[member].replica)
  }

  var replicas = List<read Replica>()
  for member in @roster().honest_members() { replicas.push(@validators[member].replica) }
  Record { wiretap: @wiretap, replicas, seasons: @settings.seasons, time_unit: "tick" }
}
