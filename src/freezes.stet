// Finds the pieces that conflicting requests froze, from the endorsements that were sent before
// each season ended.
import ./actions { Action, Version }
import ./committee { ValidatorId }
import ./holdings { Holdings }
import ./ledger { is_legal }
import ./roster { Roster }
import ./wiretap { Sighting }

// Conflicting requests in one season, and the versions that they froze.
pub data Freeze { season: Size, requests: List<Action>, versions: List<Version> }

pub data Endorsements {
  sightings: read Map<Action, Sighting>,
  holdings: read Holdings,
  roster: read Roster,
}

// The actions on each version in each season. An action may be large, so it's known here by its
// position among the sightings.
pub data Contenders {
  backed: Map<(Size, Version), List<Int>> = Map(),  // An honest validator endorsed these.
  // Only the liar did. These bind nobody, so they freeze nothing, but they may yet reach a quorum.
  long_shots: Map<(Size, Version), List<Int>> = Map(),
}

pub fn Endorsements.freezes(self) -> List<Freeze> {
  var contenders = Contenders {}
  for action, _ in @sightings { @update(edit contenders, action) }

  var frozen = Map<List<Int>, List<Version>>()
  for (season, version) in contenders.backed.keys() {
    if not @is_frozen(season, version, edit contenders) { continue }

    // Versions that are stuck on the same requests make one freeze.
    positions = contenders.backed[(season, version)]
    involved = Set.of(positions.flat_map(at => @overlapping(at, contenders))).keys()
    frozen.get_or_insert(involved.sorted(), []).push(version)
  }

  freezes = frozen.map((positions, versions) => {
    requests = positions.map(at => copy @sightings.key_at(at))
    Freeze { season: requests[0].season, requests, versions }
  })

  freezes.sorted_by(freeze => freeze.season)
}

// Makes the action a contender, if it has been endorsed by now and isn't forged or illegal.
pub fn Endorsements.update(self, edit contenders: Contenders, action: Action) {
  at = @sightings.position(action) else return
  sighting = @sightings.value_at(at)
  if @roster.honest_in(action.season).any(member => sighting.binds(member)) {
    for input in action.inputs {
      contenders.backed.get_or_insert((action.season, input), []).push_unique(at)
    }
  } else if sighting.endorsers.size > 0
      and sighting.is_requested
      and is_legal(action, @holdings.player_count) {
    for input in action.inputs {
      contenders.long_shots.get_or_insert((action.season, input), []).push(at)
    }
  }
}

// A version is frozen if no action on it could reach a quorum for the rest of the season, even if
// every honest validator that was still free endorsed it. The liar isn't counted on for any more
// help than it gave.
pub fn Endorsements.is_frozen(
  self,
  season: Size,
  version: Version,
  edit contenders: Contenders,
) -> Bool {
  positions = contenders.backed.get((season, version)) else return false
  has_room_for_new_action = @count_free(season, positions) >= @roster.committee.quorum()
  not has_room_for_new_action
    and not positions.any(at => @can_be_final(at, contenders))
    and not @has_long_shot(season, version, edit contenders)
}

// True if one could still reach a quorum. The liar may endorse thousands, and one that's hopeless
// stays so for the season, so it's dropped and not looked at again.
fn Endorsements.has_long_shot(
  self,
  season: Size,
  version: Version,
  edit contenders: Contenders,
) -> Bool {
  while contenders.long_shots.get((season, version))?.last() is some(at) {
    if @can_be_final(at, contenders) and not @holdings.rules_out(@sightings.key_at(at)) {
      return true
    }

    _ = contenders.long_shots[(season, version)].pop()
  }

  false
}

// Returns the backed contenders for any of the action's inputs.
fn Endorsements.overlapping(self, at: Int, contenders: Contenders) -> List<Int> {
  action = @sightings.key_at(at)
  var positions = Set<Int>()
  for input in action.inputs {
    if contenders.backed.get((action.season, input)) is some(backed) { positions.extend(backed) }
  }

  positions.keys()
}

fn Endorsements.can_be_final(self, at: Int, contenders: Contenders) -> Bool {
  // A replaced liar's seat may be both an endorser and free, and only counts once.
  endorsers = @sightings.value_at(at).endorsers
  positions = @overlapping(at, contenders)
  honest = @roster.honest_in(@sightings.key_at(at).season)
  more = honest.count(member => not endorsers.has(member) and not @endorsed_any(member, positions))
  endorsers.size + more >= @roster.committee.quorum()
}

// How many honest validators have endorsed none of these actions.
fn Endorsements.count_free(self, season: Size, positions: [Int]) -> Size {
  @roster.honest_in(season).count(member => not @endorsed_any(member, positions))
}

fn Endorsements.endorsed_any(self, member: ValidatorId, positions: [Int]) -> Bool {
  positions.any(at => @sightings.value_at(at).binds(member))
}
