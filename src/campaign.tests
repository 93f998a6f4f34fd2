import ./actions { Action, Version }
import ./audit { violations }
import ./checkpoints { Proposal, leader }
import ./heading { heading }
import ./messages { Message }
import ./script_model { is_hopeless }
import ./signatures { SigningKey }
import ./transcripts { transcript }

test "honest players make every kind of move, and the audit passes" {
  campaign = play(Settings { seed: each(1..=5), cheaters: 0, no_liar: true, loss: each(0, 30) })
  ledger = campaign.validators[0].replica.ledger
  expect campaign.validators.all(validator => validator.replica.ledger.pieces == ledger.pieces)
  expect violations(campaign.record().evidence()) == []

  actions = ledger.applied.list()
  expect actions.any(action => action.move is :craft)
  expect actions.any(action => action.move is :combine)
  expect actions.any(action => action.move is :give(_))
}

test "the audit passes when every player cheats" {
  campaign = play(Settings { seed: each(1..=3), seasons: 8, cheaters: 4, no_liar: true })
  expect violations(campaign.record().evidence()) == []

  // Some requests are refused by everyone, some split the validators, and some are final in secret.
  sightings = campaign.wiretap.sightings.values()
  expect sightings.any(sighting => sighting.endorsers.size == 0)
  expect sightings.any(sighting => sighting.endorsers.size == 3)
  expect sightings.any(sighting => sighting.final_at is not none and not sighting.is_published)
}

// Nobody can freeze an honest player's pieces.
fn Campaign.expect_only_cheaters_frozen(self) {
  for freeze in @record().freezes() {
    expect freeze.requests.all(request => @settings.is_cheater(request.player))
  }
}

type Cheaters = Int where 0 <= it <= 3
type Validators = Int where 6 <= it <= 11
type Loss = Int where 0 <= it <= 60

// `play` only returns once every season has closed, so this also tests that a liar can't stall
// them.
test "every season closes and the audit passes, whatever the liar does" (
  seed: Int,
  liar: Lie,
  cheaters: Cheaters,
  validators: Validators,
  loss: Loss,
) {
  campaign = play(Settings { seed, seasons: 2, players: 3, cheaters, validators, liar, loss })
  expect violations(campaign.record().evidence()) == []

  // An honest validator endorses one action for each version in a season, and only if asked.
  for member in campaign.roster().honest_members() {
    var used = Set<(Size, Version)>()
    for action, sighting in campaign.wiretap.sightings {
      if not sighting.endorsers.has(member) and not sighting.late_endorsers.has(member) { continue }
      expect sighting.is_requested
      for input in action.inputs { expect used.add((action.season, input)) }
    }
  }

  campaign.expect_only_cheaters_frozen()
}

test "a silent leader costs a round, and nothing else" {
  campaign = play(Settings { seasons: 6, liar: :silent, loss: 0 })
  rounds = campaign.record().decisions().map(decision => decision.statement.round)
  expect rounds.sorted() == [1, 1, 1, 1, 1, 2]
  expect violations(campaign.record().evidence()) == []
}

test "a frozen piece is freed, and is used in a later season" {
  campaign = play(Settings { seasons: 8, liar: each(Lie.all) })
  expect campaign.record().freezes().any(freeze => freeze.versions.any(version => {
    campaign.record().ledger().applied.holder(version) is some(action)
      and action.season > freeze.season
  }))
}

// The honest validators that had endorsed nothing on these versions as the season ended.
fn Campaign.free(self, season: Size, versions: [Version]) -> Set<ValidatorId> {
  var free = Set.of(@roster().honest_members())
  for action, sighting in @wiretap.sightings {
    if action.season == season and action.inputs.any(input => versions.has(input)) {
      free = free.difference(sighting.endorsers)
    }
  }

  free
}

// No action on it, old or new, could reach a quorum without more help from the liar.
fn Campaign.was_frozen(self, season: Size, version: Version) -> Bool {
  final = @record().ledger().applied.list().filter(action => {
    action.season < season
      or (action.season == season and @wiretap.sightings[action].final_at is not none)
  })

  quorum = @committee.quorum()
  @free(season, [version]).size < quorum and @wiretap.sightings.all((action, sighting) => {
    action.season != season
      or not action.inputs.has(version)
      or sighting.endorsers.union(@free(season, action.inputs)).size < quorum
      or not sighting.is_requested
      or is_hopeless(action, final)
  })
}

test "a simulation lists just the versions that were frozen" (seed: Int, liar: Lie, loss: Loss) {
  campaign = play(Settings { seed, players: 3, cheaters: 3, liar, loss })
  asked = campaign.wiretap.sightings.keys()
    .flat_map(action => action.inputs.map(input => (action.season, input)))
  listed = campaign.record()
    .freezes()
    .flat_map(freeze => freeze.versions.map(version => (freeze.season, version)))
  expect Set.of(listed)
    == Set.of(asked.filter(((season, version)) => campaign.was_frozen(season, version)))
}

test "the audit notices any one honest validator that ended differently" {
  settings = Settings { seasons: 2, players: 2 }
  var campaign = play(settings)
  odd_one = each(0..6)
  campaign.validators[odd_one] = play(Settings { ..settings, seed: 2 }).validators[odd_one]

  found = violations(campaign.record().evidence())
  if odd_one == campaign.roster().liar() {
    expect found == []
  } else {
    expect found.has(:disagreement) and found.has(:wrong_pieces)
  }
}

test "the audit gets every season's checkpoint" {
  campaign = play(Settings { seasons: 3, players: 2 })
  checkpoints = campaign.record().decisions().map(decision => copy decision.statement.checkpoint)
  expect checkpoints.size == 3
  expect campaign.record().evidence().endings.map(ending => copy ending.checkpoints)
    == List.filled(5, checkpoints)
}

// Returns what the next step will deliver.
fn Campaign.next_arrivals(self) -> List<Envelope> {
  var network = copy @network
  network.arrivals(@now + 1)
}

test "the liar's lies reach the other nodes in every season" {
  lie = each(Lie.all)
  var campaign = Campaign.new(Settings { seasons: 4, cheaters: 4, liar: lie })
  liar: Node = :validator(campaign.roster().liar() else panic("there's a liar"))
  var stories = Map<Size, Set<List<Action>>>(), endorsed = Set<Action>(), heard_count = 0
  while not campaign.is_over() {
    for envelope in campaign.next_arrivals().filter(envelope => envelope.from == liar) {
      heard_count += 1
      match envelope.message {
        :report(report) => {
          stories.get_or_insert(report.statement.season, Set())
            .add(report.statement.endorsed.list())
        }
        :endorsement(endorsement) => endorsed.add(endorsement.statement.value)
        else => {}
      }
    }

    campaign.step()
  }

  expect (heard_count == 0) == (lie is :silent)
  if lie is :silent { return }

  for season in 1..=4 {
    inputs = endorsed.keys()
      .filter(action => action.season == season)
      .flat_map(action => copy action.inputs)
    expect Set.of(inputs).size < inputs.size
    if lie is :denier {
      expect stories[season].keys() is [story] and story.is_empty()
    } else {
      expect stories[season].size > 2
    }
  }
}

// Plays to the end, and returns all that was delivered.
fn Campaign.finish(edit self) -> List<Envelope> {
  var heard = List<Envelope>()
  while not @is_over() {
    heard.append(@next_arrivals())
    @step()
  }

  heard
}

// All that's printed after the opening lines, which count the messages.
fn Campaign.printed_seasons(self) -> Text {
  printed = transcript(heading(self), @record())
  printed.cut_text("\n\n").1 else panic("there are several sections")
}

test "each season counts the different requests that players made in their own names" (
  seed: Int,
  liar: Lie,
) {
  var campaign = Campaign.new(Settings { seed, seasons: 2, players: 3, cheaters: 3, liar, loss: 0 })
  var sent = campaign.finish()
  for wait in 1..=100 { sent.append(campaign.network.arrivals(campaign.now + wait)) }

  var requests = Set<Action>()
  for envelope in sent {
    if envelope.message is :request(request)
        and envelope.from == :player(request.statement.player) {
      requests.add(request.statement.value)
    }
  }

  lines = campaign.printed_seasons().lines()
  for season in 1..=2 {
    count = requests.count(action => action.season == season)
    expect lines[season].ends_with(" of {count.with_noun("request", "requests")}")
  }
}

test "late messages change nothing that's printed about a season that has ended" (
  seed: Int,
  liar: Lie,
  loss: Loss,
) {
  var campaign = Campaign.new(Settings { seed, seasons: 2, players: 3, cheaters: 3, liar, loss })
  heard = campaign.finish()
  before = campaign.printed_seasons()
  for envelope in heard {
    for member in 0..campaign.settings.validators {
      campaign.deliver(Envelope { ..envelope, to: :validator(member) })
    }
  }

  expect campaign.printed_seasons() == before
}

// A liar that says nothing new, but replays anyone's messages from any season so far.
type Replayer {
  key: SigningKey,
  rng: random.Rng,
  heard: List<Message> = [],
  proposals: List<Proposal> = [],
  led_count: Size = 0,  // how often it has shown an old proposal to a validator that it leads
}

fn Replayer.listen(edit self, message: Message) {
  if message is :proposal(proposal) { @proposals.push(proposal.statement.value) }
  @heard.push(message)
}

fn Replayer.attack(edit self, edit campaign: Campaign) {
  from = @key.owner
  for member in campaign.roster().honest_members() {
    to: Node = :validator(member)
    if @rng.choice(@heard) is some(message) { campaign.deliver(Envelope { from, to, message }) }

    (season, round) =
      (campaign.validators[member].pledges.season, campaign.validators[member].pledges.round)
    if from != :validator(leader(campaign.committee, season, round)) { continue }

    // It signs an old proposal again, as it was and with this season on it.
    stale = @proposals.first_where(proposal => proposal.season < season and proposal.round == round)
      else continue
    for proposal in [copy stale, Proposal { ..stale, season }] {
      campaign.deliver(Envelope { from, to, message: :proposal(@key.sign(proposal)) })
    }

    @led_count += 1
  }

  if @rng.choice(@heard) is some(message) {
    campaign.deliver(Envelope { from, to: :player(@rng.below(campaign.settings.players)), message })
  }
}

test "a liar that replays earlier seasons wins no vote, and harms nobody" {
  seed = each(1..=4)

  // That's long enough for every validator to lead a first round after some other has.
  var campaign = Campaign.new(Settings { seed, seasons: 8, players: 3, cheaters: 1, liar: :silent })
  seat = campaign.roster().liar() else panic("there's a liar")
  var replayer = Replayer { key: issue_key(:validator(seat)), rng: random.new(seed) }
  while not campaign.is_over() {
    for envelope in campaign.next_arrivals() { replayer.listen(envelope.message) }
    campaign.step()
    replayer.attack(edit campaign)
  }

  expect replayer.led_count > 0
  expect violations(campaign.record().evidence()) == []
  for decision in campaign.record().decisions() {
    vote = decision.statement
    expect leader(campaign.committee, vote.season, vote.round) != seat
    expect vote.checkpoint.kept.size > 0
    expect vote.checkpoint.kept.all(action => action.season == vote.season)
  }

  campaign.expect_only_cheaters_frozen()
}

// A network that keeps splitting the nodes in two, and holds back all that crosses the gap. It also
// has a second liar, which tampers with whatever leaves its seat.
type Saboteur {
  rng: random.Rng,
  seat: ValidatorId,
  liar: Liar,
  cut_off: Set<Node> = Set(),
  held: List<Envelope> = [],
}

fn Saboteur.step(edit self, edit campaign: Campaign, may_split: Bool) {
  var due = campaign.network.arrivals(campaign.now + 1)
  if @rng.chance(0.02) {
    @cut_off.clear()
    if may_split {
      for member in @rng.sample(campaign.committee.members, @rng.below(6)) {
        @cut_off.add(:validator(member))
      }

      @cut_off.add(:player(@rng.below(campaign.settings.players)))
    }

    due.append(replace(edit @held, []))
    @rng.shuffle(edit due)
  }

  campaign.step()
  for envelope in due {
    if @cut_off.has(envelope.from) != @cut_off.has(envelope.to) {
      @held.push(envelope)
    } else {
      @deliver(edit campaign, envelope)
    }
  }
}

fn Saboteur.deliver(edit self, edit campaign: Campaign, envelope: Envelope) {
  var outbox = Outbox.new(:validator(@seat))
  if envelope.from == :validator(@seat) {
    outbox.send(envelope.to, envelope.message)
    for tampered in @liar.tamper(outbox).envelopes { campaign.deliver(tampered) }
    return
  }

  campaign.deliver(envelope)
  if envelope.to == :validator(@seat) {
    @liar.overhear(envelope, campaign.validators[@seat].replica.season(), edit outbox)
    campaign.post(outbox)
  }
}

// No node may panic on a certificate or a checkpoint, however late or out of order it comes.
test "with two liars of eleven and a split network, every season closes once it heals" (
  seed: Int,
  first_lie: Lie,
  second_lie: Lie,
) {
  set_time_limit(120s)

  var campaign =
    Campaign.new(Settings { seed, seasons: 2, players: 3, validators: 11, liar: first_lie })
  seat = ((campaign.roster().liar() else panic("there's a liar")) + 1) % 11
  liar = Liar.new(issue_key(:validator(seat)), second_lie, campaign.committee, random.new(seed))
  var saboteur = Saboteur { rng: random.new(seed), seat, liar }
  while not campaign.is_over() {
    expect campaign.now < 5000
    saboteur.step(edit campaign, may_split: campaign.now < 800)
  }

  expect violations(campaign.record().evidence()) == []
  campaign.expect_only_cheaters_frozen()
}
