// Finds the pieces that conflicting requests froze, from the endorsements that were sent before
// each season ended.
import ./actions { Action, Version }
import ./committee { ValidatorId }
import ./wiretap { Sighting }

// Conflicting requests in one season, and the versions that they froze.
pub data Freeze { season: Size, requests: List<Action>, versions: List<Version> }

pub data Endorsements {
  sightings: read Map<Action, Sighting>,
  honest: List<ValidatorId>,
  quorum: Size,
}

// For each season and version, the actions on it that an honest validator endorsed. An action may
// be large, so it's known here by its position among the sightings.
pub type Contenders = Map<(Size, Version), List<Int>>

pub fn Endorsements.freezes(self) -> List<Freeze> {
  var contenders: Contenders = Map()
  for action, _ in @sightings { @update(edit contenders, action) }

  var frozen = Map<List<Int>, List<Version>>()
  for (season, version), positions in contenders {
    if not @is_frozen(season, version, contenders) { continue }

    // Versions that are stuck on the same requests make one freeze.
    involved = Set.of(positions.flat_map(at => @overlapping(at, contenders))).keys()
    frozen.get_or_insert(involved.sorted(), []).push(version)
  }

  freezes = frozen.map((positions, versions) => {
    requests = positions.map(at => copy @sightings.key_at(at))
    Freeze { season: requests[0].season, requests, versions }
  })

  freezes.sorted_by(freeze => freeze.season)
}

// Makes the action a contender, if an honest validator has endorsed it by now.
pub fn Endorsements.update(self, edit contenders: Contenders, action: Action) {
  at = @sightings.position(action) else return
  if not @honest.any(member => @endorsed_any(member, [at])) { return }
  for input in action.inputs {
    contenders.get_or_insert((action.season, input), []).push_unique(at)
  }
}

// A version is frozen if no action on it could reach a quorum for the rest of the season, even if
// every honest validator that was still free endorsed it. The liar isn't counted on for any more
// help than it gave.
pub fn Endorsements.is_frozen(
  self,
  season: Size,
  version: Version,
  contenders: Contenders,
) -> Bool {
  positions = contenders.get((season, version)) else return false
  has_room_for_new_action = @count_free(positions) >= @quorum
  not has_room_for_new_action and not positions.any(at => @can_be_final(at, contenders))
}

// Returns the contenders for any of the action's inputs, including the action itself.
fn Endorsements.overlapping(self, at: Int, contenders: Contenders) -> List<Int> {
  action = @sightings.key_at(at)
  var positions = Set<Int>()
  for input in action.inputs { positions.extend(contenders[(action.season, input)]) }
  positions.keys()
}

fn Endorsements.can_be_final(self, at: Int, contenders: Contenders) -> Bool {
  // A replaced liar's seat may be both an endorser and free, and only counts once.
  endorsers = @sightings.value_at(at).endorsers
  positions = @overlapping(at, contenders)
  more = @honest.count(member => not endorsers.has(member) and not @endorsed_any(member, positions))
  endorsers.size + more >= @quorum
}

// How many honest validators have endorsed none of these actions.
fn Endorsements.count_free(self, positions: [Int]) -> Size {
  @honest.count(member => not @endorsed_any(member, positions))
}

fn Endorsements.endorsed_any(self, member: ValidatorId, positions: [Int]) -> Bool {
  positions.any(at => @sightings.value_at(at).binds(member))
}
