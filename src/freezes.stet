// Finds the pieces that conflicting requests froze, from the endorsements that were sent before
// each season ended.
import ./actions { Action, Version }
import ./committee { ValidatorId }
import ./wiretap { Sighting }

// Conflicting requests in one season, and the versions that they froze.
pub data Freeze { season: Size, requests: List<Action>, versions: List<Version> }

pub data Endorsements {
  sightings: read Map<Action, Sighting>,
  honest: List<ValidatorId>,
  quorum: Size,
}

// For each season and version, the actions on it that an honest validator endorsed.
type Contenders = Map<(Size, Version), List<Action>>

// A version is frozen if no action on it could reach a quorum for the rest of the season, even if
// every honest validator that was still free endorsed it. The liar isn't counted on for any more
// help than it gave.
pub fn Endorsements.freezes(self) -> List<Freeze> {
  contenders = @contenders()
  var frozen = Map<List<Action>, List<Version>>()
  for (_, version), actions in contenders {
    has_room_for_new_action = @honest.count(member => not @endorsed_any(member, actions)) >= @quorum
    if has_room_for_new_action or actions.any(action => @can_be_final(action, contenders)) {
      continue
    }

    // Versions that are stuck on the same requests make one freeze.
    involved = Set.of(actions.flat_map(action => overlapping(action, contenders))).keys()
    frozen.get_or_insert(involved.sorted_by(action => @position(action)), []).push(version)
  }

  freezes =
    frozen.map((requests, versions) => Freeze { season: requests[0].season, requests, versions })
  freezes.sorted_by(freeze => freeze.season)
}

fn Endorsements.contenders(self) -> Contenders {
  var contenders: Contenders = Map()
  for action, sighting in @sightings {
    if not @honest.any(member => sighting.endorsers.has(member)) { continue }
    for input in action.inputs {
      contenders.get_or_insert((action.season, input), []).push(action)
    }
  }

  contenders
}

// Returns the contenders for any of the action's inputs, including the action itself.
fn overlapping(action: Action, contenders: Contenders) -> List<Action> {
  action.inputs.flat_map(input => copy contenders[(action.season, input)])
}

fn Endorsements.can_be_final(self, action: Action, contenders: Contenders) -> Bool {
  actions = overlapping(action, contenders)
  still_free = @honest.count(member => not @endorsed_any(member, actions))
  @sightings[action].endorsers.size + still_free >= @quorum
}

fn Endorsements.endorsed_any(self, member: ValidatorId, actions: [Action]) -> Bool {
  actions.any(action => @sightings[action].endorsers.has(member))
}

fn Endorsements.position(self, action: Action) -> Int {
  @sightings.position(action) else panic("a contender was sighted")
}
