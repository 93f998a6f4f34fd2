// Finds the pieces that conflicting requests froze, from the endorsements that were sent before
// each season ended.
//
// A version is frozen if no action on it could reach a quorum for the rest of the season, even if
// every honest validator that was still free endorsed it. The liar isn't counted on for any more
// help than it gave.
import ./actions { Action, Version }
import ./committee { ValidatorId }
import ./ledger { is_legal }
import ./wiretap { SightingId, Wiretap }

// Conflicting requests in one season, and the versions that they froze.
pub data Freeze { season: Size, requests: List<Action>, versions: List<Version> }

// The actions on each version in one season.
pub type Contenders {
  season: Size,
  backed: Map<Version, List<SightingId>> = Map(),  // An honest validator endorsed these.
  // Only the liar did. These bind nobody, so they freeze nothing, but they may yet reach a quorum.
  long_shots: Map<Version, List<SightingId>> = Map(),
}

// Returns every season's freezes, in order.
pub fn find_freezes(wiretap: Wiretap) -> List<Freeze> {
  by_season = wiretap.ids_by_season()
  by_season.keys().sorted().flat_map(season => freezes_in(season, by_season[season], wiretap))
}

fn freezes_in(season: Size, ids: [SightingId], wiretap: Wiretap) -> List<Freeze> {
  var contenders = Contenders.new(season)
  for id in ids { contenders.enter(id, wiretap) }

  // Versions that are stuck on the same requests make one freeze.
  var by_requests = Map<List<SightingId>, List<Version>>()
  for version in contenders.sift_for_frozen(contenders.backed.keys(), wiretap) {
    involved = contenders.backed[version].flat_map(id => contenders.overlapping(id, wiretap))
    by_requests.get_or_insert(Set.of(involved).keys().sorted(), []).push(version)
  }

  by_requests.map((involved, versions) => {
    Freeze { season, requests: involved.map(id => copy wiretap.action(id)), versions }
  })
}

pub fn Contenders.new(season: Size) -> Contenders { Contenders { season } }

// Makes the action a contender, if it has been endorsed by now and isn't hopeless. Call it again
// whenever the action gets more endorsements.
pub fn Contenders.enter(edit self, id: SightingId, wiretap: Wiretap) {
  action = wiretap.action(id)
  sighting = wiretap.sighting(id)
  if sighting.endorsers.any(member => sighting.binds(member)) {
    for input in action.inputs { @backed.get_or_insert(input, []).push_unique(id) }
  } else if sighting.endorsers.size > 0 and not is_hopeless(id, wiretap) {
    for input in action.inputs { @long_shots.get_or_insert(input, []).push(id) }
  }
}

// Returns those of the versions that are frozen, and drops the lost long shots that it meets on the
// way. Dropping them changes no later answer, and only saves time.
pub fn Contenders.sift_for_frozen(
  edit self,
  take versions: List<Version>,
  wiretap: Wiretap,
) -> List<Version> {
  versions.retain(version => @is_blocked(version, wiretap))
  for version in versions { @drop_lost_long_shots(version, wiretap) }
  versions.retain(version => not @has_long_shot(version))
  versions
}

// True if neither a new action on the version nor a backed one could reach a quorum.
fn Contenders.is_blocked(self, version: Version, wiretap: Wiretap) -> Bool {
  backed = @backed.get(version) else return false
  committee = wiretap.roster.committee
  committee.members.count(member => @is_free(member, backed, wiretap)) < committee.quorum()
    and not backed.any(id => @can_reach_quorum(id, wiretap))
}

fn Contenders.has_long_shot(self, version: Version) -> Bool {
  @long_shots.get(version) is some(ids) and not ids.is_empty()
}

// Drops them from the end, until the last is one that could still be final. The liar may endorse
// thousands, and one that's lost stays so for the season, so it needn't be looked at again.
fn Contenders.drop_lost_long_shots(edit self, version: Version, wiretap: Wiretap) {
  while @long_shots.get(version)?.last() is some(id) {
    if @can_reach_quorum(id, wiretap) and not is_hopeless(id, wiretap, was_checked: true) { return }

    _ = @long_shots[version].pop()
  }
}

// True if no honest validator would endorse this long shot, however many are free. It's forged or
// illegal, or the final actions have spent an input or made it another player's. An input that
// doesn't exist yet may still be made.
//
// Legality can't change, and is slow to check for a large action, so it's skipped on a second look.
fn is_hopeless(id: SightingId, wiretap: Wiretap, was_checked: Bool = false) -> Bool {
  action = wiretap.action(id)
  if not wiretap.sighting(id).is_requested { return true }
  if not was_checked and not is_legal(action, wiretap.player_count) { return true }

  action.inputs.any(input => {
    wiretap.holdings.is_spent(input, action.season)
      or (wiretap.holdings.owner(input, action.season) is some(owner) and owner != action.player)
  })
}

fn Contenders.can_reach_quorum(self, id: SightingId, wiretap: Wiretap) -> Bool {
  endorsers = wiretap.sighting(id).endorsers
  rivals = @overlapping(id, wiretap)
  committee = wiretap.roster.committee

  // A replaced liar's seat may be both an endorser and free, and only counts once.
  more = committee.members.count(
    member => not endorsers.has(member) and @is_free(member, rivals, wiretap)
  )
  endorsers.size + more >= committee.quorum()
}

// Returns the backed contenders for any of the action's inputs.
fn Contenders.overlapping(self, id: SightingId, wiretap: Wiretap) -> List<SightingId> {
  var ids = Set<SightingId>()
  for input in wiretap.action(id).inputs {
    if @backed.get(input) is some(backed) { ids.extend(backed) }
  }

  ids.keys()
}

// True if the seat is honest, and none of these actions binds it.
fn Contenders.is_free(self, member: ValidatorId, ids: [SightingId], wiretap: Wiretap) -> Bool {
  wiretap.roster.is_honest_in(@season, member)
    and not ids.any(id => wiretap.sighting(id).binds(member))
}
