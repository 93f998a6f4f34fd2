// What the final actions, hidden or not, have done to the pieces. Unlike a ledger, it still knows
// how they stood as each earlier season ended.
import ./actions { Action, PlayerId, Version }
import ./ledger { dealt_forge, outputs }

data Holding { owner: PlayerId, since: Size }

// Each `since` is the first season in which that was so.
pub type Holdings { made: Map<Version, Holding>, spent_since: Map<Version, Size> = Map() }

pub fn Holdings.new(player_count: Size) -> Holdings {
  var made = Map<Version, Holding>()
  for owner in 0..player_count { made[dealt_forge(owner)] = Holding { owner, since: 1 } }
  Holdings { made }
}

// Notes that the action is final from this season on, unless it already was.
pub fn Holdings.add(edit self, action: Action, since: Size) {
  if @spent_since.has(action.inputs[0]) { return }

  owner = if action.move is :give(to) { to } else { action.player }
  for input in action.inputs { @spent_since[input] = since }
  for output in outputs(action) { @made[output] = Holding { owner, since } }
}

// This and the next say how the version stands in the season, or stood as that ended. They're
// inline because they're asked about every input of a long shot, on every line.
pub inline fn Holdings.is_spent(self, version: Version, season: Size) -> Bool {
  @spent_since.get(version) is some(since) and since <= season
}

// Returns none if the version hadn't been made by then.
pub inline fn Holdings.owner(self, version: Version, season: Size) -> PlayerId? {
  held = try @made.get(version)
  if held.since <= season { held.owner } else { none }
}
