// Watches all that's sent, even what's lost. No node knows this much, but it's what says which
// actions are really final.
import ./actions { Action }
import ./checkpoints { Vote }
import ./committee { ValidatorId }
import ./holdings { Holdings }
import ./messages { Message, Tick }
import ./roster { Roster }

pub data Sighting {
  is_requested: Bool = false,  // by the player whom the action names
  is_published: Bool = false,  // whether anyone sent its certificate
  // How it stood when its season's checkpoint settled it.
  endorsers: Set<ValidatorId> = Set(),
  final_at: Tick? = none,  // when a quorum had endorsed it
  // The liar, or a validator that has fallen behind, may still endorse it after that.
  late_endorsers: Set<ValidatorId> = Set(),
  has_late_quorum: Bool = false,
  // The liar's seat, if the liar endorsed it and no honest validator in that seat has since.
  unbound: ValidatorId? = none,
}

// True if an honest validator in this seat endorsed the action, and so will endorse no rival. The
// liar's endorsement counts toward a quorum, but binds neither the liar nor its replacement.
pub fn Sighting.binds(self, member: ValidatorId) -> Bool {
  @endorsers.has(member) and member != @unbound
}

// True if a quorum has endorsed the action, however late.
pub fn Sighting.has_quorum(self) -> Bool { @final_at is not none or @has_late_quorum }

// Stands for an action that the wiretap has seen, since an action may be too large to compare
// often. Ids sort in the order that their actions were first seen.
pub type SightingId { position: Size }

pub SightingId is Ordered

pub type Wiretap {
  pub readonly roster: Roster,
  pub readonly player_count: Size,
  last_ended_season: Size = 0,  // A season has ended once anyone has sent its decision.
  pub readonly sightings: Map<Action, Sighting> = Map(),
  pub readonly holdings: Holdings,
}

pub fn Wiretap.new(take roster: Roster, player_count: Size) -> Wiretap {
  Wiretap { roster, player_count, holdings: Holdings.new(player_count) }
}

pub fn Wiretap.id_of(self, action: Action) -> SightingId? {
  SightingId { position: try @sightings.position(action) }
}

pub fn Wiretap.action(self, id: SightingId) -> read Action { @sightings.key_at(id.position) }

pub fn Wiretap.sighting(self, id: SightingId) -> read Sighting { @sightings.value_at(id.position) }

pub fn Wiretap.ids_by_season(self) -> Map<Size, List<SightingId>> {
  var ids = Map<Size, List<SightingId>>()
  for position in 0..@sightings.size {
    id = SightingId { position }
    ids.get_or_insert(@action(id).season, []).push(id)
  }

  ids
}

pub fn Wiretap.observe(edit self, message: Message, now: Tick) {
  match message {
    :request(request) => if request.signer == :player(request.statement.player) {
      @sightings.get_or_insert(request.statement.value, Sighting {}).is_requested = true
    }
    :endorsement(endorsement) => if endorsement.signer is :validator(member) {
      @observe_endorsement(endorsement.statement.value, member, now)
    }
    :final(certificate) =>
      @sightings.get_or_insert(certificate.statement.value, Sighting {}).is_published = true
    :decision(decision) => @observe_decision(decision.statement.value)
    :report(_) | :proposal(_) | :vote(_) | :want_origin(_) | :want_decision(_) => {}
  }
}

// Notes that an honest validator has the liar's seat from now on.
pub fn Wiretap.replace_liar(edit self) { @roster.replace_liar(season: @last_ended_season + 1) }

fn Wiretap.observe_endorsement(edit self, action: Action, member: ValidatorId, now: Tick) {
  edit sighting = @sightings.get_or_insert(action, Sighting {})
  if member == @roster.liar() {
    sighting.unbound = member
  } else if member == sighting.unbound {
    sighting.unbound = none
  }

  if sighting.endorsers.has(member) { return }

  quorum = @roster.committee.quorum()
  if action.season > @last_ended_season {
    sighting.endorsers.add(member)
    if sighting.endorsers.size == quorum {
      sighting.final_at = now
      @holdings.add(action, since: action.season)
    }
  } else {
    sighting.late_endorsers.add(member)
    if sighting.endorsers.size + sighting.late_endorsers.size == quorum {
      sighting.has_late_quorum = true
    }
  }
}

fn Wiretap.observe_decision(edit self, decided: Vote) {
  if decided.season <= @last_ended_season { return }
  @last_ended_season = decided.season

  // What fell short and was kept wasn't final until its season had ended.
  for action in decided.checkpoint.kept { @holdings.add(action, since: decided.season + 1) }
}
